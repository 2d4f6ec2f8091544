import /src/direction
import /src/helpers { opened_gate, send }

test "a piece goes back in only one of the 24 orientations" {
  (head, mark) = (each(Direction.all), each(Direction.all))
  var frame = opened_gate()
  answer = send(edit frame, "RETURN beam down head {head.name} mark {mark.name}")
  if head is :east and mark is :up {
    expect answer == "OK beam is back, with 2 still out"
  } else if direction.are_square(head, mark) {
    expect answer == "ERR turned: beam goes back head east mark up"
  } else {
    expect answer.starts_with("ERR bad")
  }
}

test "a piece goes back only along its joints, and a peg only into its timbers" {
  var frame = opened_gate()
  expect send(edit frame, "RETURN beam west head east mark up")
    == "ERR blocked: beam can't move\n  its joint with east only lets it go down"
  expect send(edit frame, "RETURN pin south head south mark up") == """
    ERR blocked: pin can't move
      it's a peg, and only goes north
      it goes through beam, which is still out
    """
  expect send(edit frame, "WHY beam").starts_with("OK beam can return going down\n")
}

test "a piece can't go back if that would shut another out" {
  var frame = opened_gate()
  expect send(edit frame, "RETURN cap down head east mark up")
    == "ERR blocked: cap can't move\n  beam couldn't get back in after it"
  expect frame == opened_gate()
  expect send(edit frame, "WHY cap").starts_with("OK cap can't move\n  any way: beam couldn't")
}

test "the frame itself refuses a return that would shut another piece out" {
  var frame = opened_gate()
  expect frame.put_back("cap", :down, Orientation { head: :east, mark: :up }) fails Refusal.blocked(
    "cap",
    [:shuts_out("beam")],
  )
  expect frame == opened_gate()
}
