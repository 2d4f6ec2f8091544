import /src/helpers { expect_refusals, frame_after, gate, gate_after, send, send_all }

test "a beam comes out once its peg and cap are gone and its load is propped" {
  lines: List<Str> = ["REMOVE pin south to tray 1", "REMOVE cap up to yard", "PROP strut for beam"]
  for skipped in lines {
    frame = gate_after(["WORK"] + lines.filter(line => line != skipped))
    expect_refusals(frame, [("REMOVE beam up to shop", "blocked")])
  }

  var frame = gate_after(["WORK"] + lines)
  expect send(edit frame, "REMOVE beam up to the  shop") == "OK beam is out, at the shop"
  expect send(edit frame, "STORE cap at rack 2") == "OK cap is at rack 2"
  expect send(edit frame, "STATUS") == """
    OK work mode, 3 of 6 out, 1 prop
      pin is out, at tray 1
      cap is out, at rack 2
      beam is out, at the shop
      strut is propped for beam
    """
}

test "joints that each slide, but in no common direction, hold a timber until one is gone" {
  var frame = frame_after([
    "TIMBER a head up mark south on ground",
    "TIMBER b head up mark south on ground",
    "TIMBER rail head east mark up on ground",
    "JOINT rail a up north",
    "JOINT b rail north west",
    "JOINT a ground down",
    "WORK",
  ])
  for way in Direction.all {
    expect_refusals(frame, [("REMOVE rail {way.name} to yard", "blocked")])
  }

  send_all(edit frame, ["REMOVE a down to yard", "REMOVE rail south to yard"])
}

test "work that makes no sense is refused" {
  expect_refusals(gate(), [("REMOVE cap up to yard", "mode"), ("PROP strut for beam", "mode")])
  expect_refusals(gate_after(["WORK", "REMOVE cap up to yard", "PROP strut for beam"]), [
    ("REMOVE cap up to yard", "out"),
    ("REMOVE ground up to yard", "missing"),
    ("REMOVE strut up", "usage"),
    ("REMOVE strut up to \u{3000}", "bad"),
    ("STORE beam at yard", "in"),
    ("STORE roof at yard", "missing"),
    ("PROP strut for beam", "exists"),
    ("PROP strut for cap", "bad"),
    ("PROP pin for beam", "bad"),
    ("UNPROP beam for west", "missing"),
    ("AMEND TIMBER cap head west mark up on east", "mode"),
    ("ERASE cap", "mode"),
  ])
}
