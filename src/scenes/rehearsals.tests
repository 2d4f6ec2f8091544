// A rehearsal works on a copy that only its own connection sees.
import server/scenarios
import /src/helpers { bay_survey, gate_survey, porch_survey }
import /src/main { new_frame, send, send_all, upright, with_server }

with scenarios

test "a rehearsal follows the real rules, and nobody else sees it" {
  with_server(() => {
    new_frame("ann", "gate", gate_survey)
    expect send("ann", "END") == "ERR mode: there's no rehearsal to end"
    expect send("ann", "REHEARSE") == "OK (rehearsal) no step is real until END"
    expect send("ann", "REMOVE cap north").starts_with("ERR blocked: cap can't move\n  its joint")
    expect send("ann", "REMOVE cap up") == "OK (rehearsal) cap is out, at the rehearsal yard"
    expect send("ann", "STATUS").starts_with("OK (rehearsal) work mode, 1 of 6 out")
    for line in ["REHEARSE", "OPEN gate", "NEW hall", "DELETE gate"] {
      expect send("ann", line) == "ERR mode: END the rehearsal first"
    }

    send_all("bo", ["OPEN gate"])
    expect send("bo", "STATUS") == "OK survey mode, 0 of 6 out, 0 props"
    send_all("ann", ["END", "OPEN gate"])
    expect send("ann", "STATUS") == "OK survey mode, 0 of 6 out, 0 props"
  })
}

test "a rehearsal starts from the work so far, and doesn't undo what others do meanwhile" {
  with_server(() => {
    new_frame("ann", "gate", gate_survey)
    send_all("ann", ["WORK", "REMOVE cap up to yard", "REHEARSE"])
    send_all("bo", ["OPEN gate", "REMOVE pin south to tray"])
    expect send("ann", "STATUS")
      == "OK (rehearsal) work mode, 1 of 6 out, 0 props\n  cap is out, at yard"
    send_all("ann", ["END"])
    expect send("ann", "STATUS").starts_with("OK work mode, 2 of 6 out")
  })
}

test "a rehearsal that's begun during reassembly is of the frame as it stands" {
  with_server(() => {
    new_frame("ann", "gate", gate_survey)
    send_all("ann", ["DAMAGED cap", "WORK", "REMOVE cap up to yard", "PROP strut for beam"])
    send_all("ann", ["REPLACE cap with new at bench", "REASSEMBLE"])
    real_status = send("ann", "STATUS")

    send_all("ann", ["REHEARSE"])
    expect send("ann", "STATUS") == "OK (rehearsal) {real_status.trim_prefix("OK ")}"
    expect send("ann", "RETURN cap down head east mark up")
      == "OK (rehearsal) new is fitted as cap, with 0 still out"
    send_all("ann", ["UNPROP strut for beam", "FINISH", "END"])
    expect send("ann", "STATUS") == real_status
    expect send("ann", "REPAIRS") == "OK 0 repairs"
  })
}

test "a rehearsal's plan and guide go by its own copy's mode" {
  with_server(() => {
    send_all("ann", ["NEW gate", "TIMBER post {upright} on ground", "DAMAGED post", "REHEARSE"])
    expect send("ann", "PLAN").ends_with("0 props\n  REMOVE post up")
    send_all("ann", ["REASSEMBLE"])
    expect send("ann", "GUIDE").ends_with("0 pieces\n  FINISH")
    expect send("ann", "PLAN").ends_with("0 props\n  WORK\n  REMOVE post up")
  })
}

test "a real removal has to say where the piece goes, before a rehearsal and after it" {
  with_server(() => {
    refusal = "ERR usage: say where it's stored: REMOVE piece DIR to place..."
    new_frame("ann", "gate", gate_survey)
    send_all("ann", ["WORK"])
    expect send("ann", "REMOVE cap up") == refusal
    send_all("ann", ["REHEARSE", "REMOVE cap up", "END"])
    expect send("ann", "REMOVE cap up") == refusal
    expect send("ann", "STATUS") == "OK work mode, 0 of 6 out, 0 props"
  })
}

test "jacking can be rehearsed, and can't lift a post that the ground holds" {
  with_server(() => {
    new_frame("ann", "porch", porch_survey)
    send_all("ann", ["UNJOINT left ground", "JOINT left ground east", "REHEARSE"])
    expect send("ann", "JACK beam")
      == "ERR blocked: beam can't move\n  left would have to rise, and the ground holds it"
    expect not send("ann", "STATUS").contains("raised")
    expect send("ann", "JACK strut") == "OK (rehearsal) 1 piece raised, on 1 jack"
    send_all("ann", ["END"])
    expect not send("ann", "STATUS").contains("raised")
  })
}

test "a joint that's corrected in a rehearsal is discarded with it" {
  with_server(() => {
    new_frame("ann", "bay", bay_survey)
    send_all("ann", ["WORK", "REHEARSE"])
    expect send("ann", "JOINT tie left west") == "OK (rehearsal) tie slides free of left going west"
    expect send("ann", "PLAN").lines()[1..] == ["  REMOVE tie west"]
    send_all("ann", ["END"])
    expect send("ann", "PLAN").lines()[1..] == ["  REMOVE tie east"]
    expect send("ann", "SHOW tie").lines().has("  JOINT tie left east west")
  })
}
