import /src/helpers { expect_refusals, frame_after, gate_after, opened_gate, send, send_all }

test "a prop stands in for one support only, and can't be struck while it carries its timber" {
  var frame = gate_after(["WORK", "REMOVE pin south to tray", "REMOVE cap up to yard"])
  send_all(edit frame, ["PROP strut for beam", "REMOVE beam up to shop"])
  expect_refusals(frame, [("UNPROP strut for beam", "needed")])
  send_all(edit frame, ["REMOVE strut up to yard", "UNPROP strut for beam"])

  var shed = frame_after([
    "TIMBER a head up mark south on ground",
    "TIMBER b head up mark south on ground",
    "TIMBER plate head east mark up on a b",
    "WORK",
    "PROP plate for a",
    "REMOVE a north to yard",
  ])
  expect send(edit shed, "REMOVE b north to yard").ends_with("PROP plate for b")
}

test "a timber that hangs on a peg is propped before the peg is drawn" {
  var frame = frame_after([
    "TIMBER beam head east mark up on ground",
    "TIMBER hanger head up mark south on beam",
    "PEG pin head south mark up through beam hanger",
    "AMEND TIMBER hanger head up mark south on pin",
    "WORK",
  ])
  expect_refusals(frame, [("REMOVE pin south to tray", "blocked")])
  send_all(edit frame, ["PROP hanger for pin", "REMOVE pin south to tray"])
}

test "a timber goes back before its support only onto a prop" {
  var frame = opened_gate()
  send_all(edit frame, ["WORK", "REMOVE strut up to yard", "UNPROP strut for beam", "REASSEMBLE"])
  line = "RETURN strut down head up mark south"
  expect send(edit frame, line).ends_with("it rests on beam; return that, or PROP strut for beam")
  send_all(edit frame, ["PROP strut for beam", line])
}
