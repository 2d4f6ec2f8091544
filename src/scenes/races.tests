// Two carpenters act at the same time.
import tasks
import server/scenarios
import /src/helpers { bay_survey, gate_survey, porch_survey }
import /src/main { new_frame, send, send_all, with_server }

with scenarios

// Ann and Bo each send a line at once. Either is allowed alone, and exactly one must be accepted.
fn expect_one_winner(ann_line: Str, bo_line: Str) {
  (ann, bo) =
    simulate(only: [], () => tasks.all(() => send("ann", ann_line), () => send("bo", bo_line)))
  expect [ann, bo].map(reply => reply.first_bytes(3)).sorted() == ["ERR", "OK "]
}

test "when two carpenters remove the same piece at once, only one place is recorded" {
  with_server(() => {
    new_frame("ann", "gate", gate_survey)
    send_all("bo", ["OPEN gate", "WORK"])
    replies =
      simulate(only: [], () => tasks.map(["ann", "bo"], who => send(who, "REMOVE cap up to {who}")))
    winner = if replies[0].starts_with("OK") { "ann" } else { "bo" }
    expect replies.sorted() == ["ERR out: cap is already out", "OK cap is out, at {winner}"]
    expect send("ann", "STATUS").ends_with("cap is out, at {winner}")
  })
}

test "a prop can't be struck while someone else removes the support that it stands in for" {
  with_server(() => {
    new_frame("ann", "gate", gate_survey)
    send_all("bo", ["OPEN gate", "WORK", "REMOVE cap up to yard", "REMOVE pin south to tray"])
    send_all("bo", ["PROP strut for beam"])
    expect_one_winner("REMOVE beam up to shop", "UNPROP strut for beam")
  })
}

test "a frame can't be deleted while someone else starts work on it" {
  with_server(() => {
    send_all("ann", ["NEW gate"])
    expect_one_winner("WORK", "DELETE gate")
  })
}

test "more work can't be raised while someone else takes that piece out from under it" {
  with_server(() => {
    new_frame("ann", "porch", porch_survey)
    send_all("bo", ["OPEN porch", "WORK", "REMOVE pin south to tray", "JACK beam"])
    expect_one_winner("JACK right", "REMOVE right up to yard")
  })
}

test "a joint can't be corrected while someone else makes the move that it rules out" {
  (correction, move) = each(
    ("JOINT tie cap north", "REMOVE tie east to yard"),
    ("JOINT beam ground east", "JACK beam"),
  )
  with_server(() => {
    new_frame("ann", "bay", bay_survey)
    send_all("ann", ["WORK"])
    send_all("bo", ["OPEN bay"])
    expect_one_winner(correction, move)
  })
}

test "two carpenters can't each close one of a piece's last two ways back" {
  with_server(() => {
    new_frame("ann", "bay", bay_survey)
    send_all("ann", ["WORK"])
    send_all("bo", ["OPEN bay", "REMOVE tie east to yard"])
    expect_one_winner("JOINT tie left east", "JOINT tie right west")
  })
}
