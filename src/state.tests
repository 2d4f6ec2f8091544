import ./helpers { gate, opened_gate, raised_porch, send_all }

test "there's room for 1,000 frames" {
  var state = State {}
  for number in 0..1_000 { state.add_frame("hall-{number}") }
  expect state.add_frame("gate") fails Refusal.full("frames", 1_000)
}

test "the store refuses to lose a frame that's under repair" {
  is_under_repair = each(false, true)
  var before = State {}
  before.add_frame("gate")
  if is_under_repair { _ = before.carry_out("gate", :work) }

  var after = copy before, tx = saved_state.fake_tx("", Moment.epoch())
  after.frames.remove("gate")
  saved_state.run_rules(before, after, edit tx)
  expect (tx.broken_rule is not none) == is_under_repair
}

test "a frame reads back as it was saved, and deleting it leaves no rows" {
  var state = State {}, frame = opened_gate()
  send_all(edit frame, [
    "REPLACE beam with new at bench",
    "RETURN beam down head east mark up",
    "REPLACE cap with newer at bench",
  ])
  state.save("gate", frame)
  expect state.frame("gate") == frame and state.frame("gate").out.keys() == ["pin", "cap"]

  state.save("gate", gate())
  expect state.frame("gate") == gate()
  state.delete_frame("gate")
  expect state.frames.size() + state.pieces.size() + state.joints.size() == 0
}

test "a saved frame that has lost a prop or its damaged piece isn't accepted" {
  frame = opened_gate()
  expect Frame.restore(frame.survey, :work, none, frame.out, frame.props, []) is not none
  expect Frame.restore(frame.survey, :work, none, frame.out, Set(), []) is none
  expect Frame.restore(frame.survey, :work, "roof", frame.out, frame.props, []) is none
}

test "raised work reads back as it was saved, but not if it has left a piece behind" {
  var state = State {}
  frame = raised_porch(["REMOVE left up to yard"])
  state.save("porch", frame)
  expect state.frame("porch") == frame

  torn = frame.raised.filter(name => name != "strut")
  expect Frame.restore(frame.survey, :work, none, frame.out, Set(), [], torn, frame.out_before_jack)
    is none
}
