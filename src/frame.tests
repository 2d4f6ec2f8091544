import ./helpers { expect_refusals, gate, gate_after, opened_gate, send, send_all }

test "reassembly finishes only when every piece is back and every prop is struck" {
  var frame = opened_gate()
  expect send(edit frame, "FINISH") == """
    ERR unfinished: the frame isn't whole yet
      pin is still out
      cap is still out
      beam is still out
      strut is still propped for beam
    """
  for line in [
    "RETURN beam down head east mark up",
    "RETURN pin north head south mark up",
    "RETURN cap down head east mark up",
    "UNPROP strut for beam",
  ] {
    expect_refusals(frame, [("FINISH", "unfinished")])
    send_all(edit frame, [line])
  }

  expect send(edit frame, "FINISH") == "OK the repair is finished, and the frame is whole"
  expect frame == gate()
}

test "each mode takes only its own steps" {
  expect_refusals(gate(), [("REASSEMBLE", "mode"), ("FINISH", "mode")])
  expect_refusals(gate_after(["WORK"]), [("FINISH", "mode")])
  expect_refusals(gate_after(["WORK", "REMOVE cap up to yard"]), [
    ("RETURN cap down head east mark up", "mode"),
  ])
  expect_refusals(opened_gate(), [
    ("REMOVE strut up to yard", "mode"),
    ("RETURN strut down head up mark south", "in"),
    ("RETURN roof down head up mark south", "missing"),
    ("ERASE pin", "mode"),
  ])
}
