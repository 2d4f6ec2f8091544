test "there's room for 1,000 frames" {
  var state = State {}
  for number in 0..1_000 { state.add_frame("hall-{number}") }
  expect state.add_frame("gate") fails Refusal.full("frames", 1_000)
}
