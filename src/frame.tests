import ./helpers { frame_after, gate, gate_after, send, send_all }

// Each line has to be refused with its code, and change nothing.
fn expect_refusals(before: Frame, cases: [(Str, Str)]) {
  for (line, code) in cases {
    var frame = copy before
    expect send(edit frame, line).starts_with("ERR {code}:")
    expect frame == before
  }
}

test "a blocked removal lists everything in its way" {
  var frame = gate_after(["WORK"])
  expect send(edit frame, "REMOVE beam east to yard") == """
    ERR blocked: beam can't move
      its joint with east only lets it out going up
      strut rests on it; remove that, or PROP strut for beam
      peg pin locks it
    """
  expect send(edit frame, "REMOVE pin north to tray")
    == "ERR blocked: pin can't move\n  it's a peg, and only comes out going south"
}

test "a beam comes out once its peg and cap are gone and its load is propped" {
  lines: List<Str> = ["REMOVE pin south to tray 1", "REMOVE cap up to yard", "PROP strut for beam"]
  for skipped in lines {
    frame = gate_after(["WORK"] + lines.filter(line => line != skipped))
    expect_refusals(frame, [("REMOVE beam up to shop", "blocked")])
  }

  var frame = gate_after(["WORK"] + lines)
  expect send(edit frame, "REMOVE beam up to the  shop") == "OK beam is out, at the shop"
  expect send(edit frame, "STORE cap at rack 2") == "OK cap is at rack 2"
  expect send(edit frame, "STATUS") == """
    OK work mode, 3 of 6 out, 1 prop
      pin is out, at tray 1
      cap is out, at rack 2
      beam is out, at the shop
      strut is propped for beam
    """
}

test "joints that each slide, but in no common direction, hold a timber until one is gone" {
  var frame = frame_after([
    "TIMBER a head up mark south on ground",
    "TIMBER b head up mark south on ground",
    "TIMBER rail head east mark up on ground",
    "JOINT rail a up north",
    "JOINT b rail north west",
    "WORK",
  ])
  for way in Direction.all {
    expect_refusals(frame, [("REMOVE rail {way.name} to yard", "blocked")])
  }

  send_all(edit frame, ["REMOVE a down to yard", "REMOVE rail south to yard"])
}

test "a prop stands in for one support only, and can't be struck while it carries its timber" {
  var frame = gate_after(["WORK", "REMOVE pin south to tray", "REMOVE cap up to yard"])
  send_all(edit frame, ["PROP strut for beam", "REMOVE beam up to shop"])
  expect_refusals(frame, [("UNPROP strut for beam", "needed")])
  send_all(edit frame, ["REMOVE strut up to yard", "UNPROP strut for beam"])

  var shed = frame_after([
    "TIMBER a head up mark south on ground",
    "TIMBER b head up mark south on ground",
    "TIMBER plate head east mark up on a b",
    "WORK",
    "PROP plate for a",
    "REMOVE a north to yard",
  ])
  expect send(edit shed, "REMOVE b north to yard").ends_with("PROP plate for b")
}

test "a timber that hangs on a peg is propped before the peg is drawn" {
  var frame = frame_after([
    "TIMBER beam head east mark up on ground",
    "TIMBER hanger head up mark south on beam",
    "PEG pin head south mark up through beam hanger",
    "AMEND TIMBER hanger head up mark south on pin",
    "WORK",
  ])
  expect_refusals(frame, [("REMOVE pin south to tray", "blocked")])
  send_all(edit frame, ["PROP hanger for pin", "REMOVE pin south to tray"])
}

test "work that makes no sense is refused" {
  expect_refusals(gate(), [("REMOVE cap up to yard", "mode"), ("PROP strut for beam", "mode")])
  expect_refusals(gate_after(["WORK", "REMOVE cap up to yard", "PROP strut for beam"]), [
    ("REMOVE cap up to yard", "out"),
    ("REMOVE ground up to yard", "missing"),
    ("REMOVE strut up", "usage"),
    ("REMOVE strut up to \u{3000}", "bad"),
    ("STORE beam at yard", "in"),
    ("STORE roof at yard", "missing"),
    ("PROP strut for beam", "exists"),
    ("PROP strut for cap", "bad"),
    ("PROP pin for beam", "bad"),
    ("UNPROP beam for west", "missing"),
    ("AMEND TIMBER cap head west mark up on east", "mode"),
    ("UNJOINT beam east", "mode"),
    ("ERASE cap", "mode"),
  ])
}

test "WHY explains every direction" {
  var frame = gate_after(["WORK", "REMOVE cap up to yard"])
  expect send(edit frame, "WHY beam") == """
    OK beam can't move
      any way: strut rests on it; remove that, or PROP strut for beam
      any way: peg pin locks it
      up: its joints allow it
      down: its joint with west only lets it out going up or east
      down: its joint with east only lets it out going up
      north: its joint with west only lets it out going up or east
      north: its joint with east only lets it out going up
      south: its joint with west only lets it out going up or east
      south: its joint with east only lets it out going up
      east: its joint with east only lets it out going up
      west: its joint with west only lets it out going up or east
      west: its joint with east only lets it out going up
    """
  expect send(edit frame, "WHY pin").starts_with("OK pin can come out going south\n")
  expect send(edit frame, "WHY roof").starts_with("ERR missing")
}
