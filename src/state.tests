test "there's room for 1,000 frames" {
  var state = State {}
  for number in 0..1_000 { state.add_frame("hall-{number}") }
  expect state.add_frame("gate") fails Refusal.full("frames", 1_000)
}

test "the store refuses to lose a frame that's under repair" {
  is_under_repair = each(false, true)
  var before = State {}
  before.add_frame("gate")
  if is_under_repair { before.frame_to_edit("gate").begin_work() }

  var after = copy before, tx = saved_state.fake_tx("", Moment.epoch())
  after.frames.remove("gate")
  saved_state.run_rules(before, after, edit tx)
  expect (tx.broken_rule is not none) == is_under_repair
}
