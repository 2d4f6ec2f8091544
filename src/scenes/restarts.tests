// What's kept through restarts, crashes and disk faults.
import server/scenarios { kill, power_loss, set_disk_fault, write_bytes }
import /src/helpers { bay_survey, gate_survey, pair_survey, porch_survey }
import /src/main {
  greeting, new_frame, reconnect, restart, send, send_all, send_last, upright, with_server,
}

with scenarios

test "frames are shared, and survive a power failure" {
  with_server(() => {
    expect send("ann", "NEW gate") == "OK gate is open, in survey mode"
    expect send("bo", "new gate") == "ERR exists: the name gate is in use"
    power_loss()
    restart()
    expect send("bo", "FRAMES") == "OK 1 frame\n  gate survey"
  })
}

test "a repair carries on where it was after a power failure" {
  with_server(() => {
    new_frame("ann", "gate", gate_survey)
    send_all("ann", [
      "DAMAGED beam",
      "WORK",
      "REMOVE pin south to tray",
      "REMOVE cap up to yard",
      "PROP strut for beam",
      "REMOVE beam up to shop",
      "REPLACE beam with new at bench",
    ])
    questions = ["STATUS", "GUIDE", "PIECES", "SHOW beam"]
    answers = questions.map(line => send("ann", line))

    power_loss()
    restart()
    expect send("bo", "OPEN gate") == "OK gate is open, in work mode"
    expect questions.map(line => send("bo", line)) == answers
  })
}

test "one new timber can't be fitted in two places, even after a restart" {
  with_server(() => {
    send_all("ann", [
      "NEW gate",
      "TIMBER left {upright} on ground",
      "TIMBER right {upright} on ground",
    ])
    send_all("ann", ["WORK", "REMOVE left up to yard", "REMOVE right up to yard"])
    send_all("ann", ["REPLACE left with n1 at bench", "REPLACE left with n1 at bench"])
    for label in ["n1", "left", "ground"] {
      expect send("ann", "REPLACE right with {label} at bench").starts_with("ERR exists:")
    }

    send_all("ann", ["KEEP left", "REPLACE right with n1 at bench"])
    send_all("ann", ["REASSEMBLE", "RETURN right down {upright}"])
    expect send("ann", "REPLACE left with n1 at bench").starts_with("ERR exists:")

    kill()
    restart()
    send_all("bo", ["OPEN gate"])
    expect send("bo", "REPLACE left with n1 at bench").starts_with("ERR exists:")
    send_all("bo", ["REPLACE left with left at bench"])
  })
}

test "raised work survives a restart" {
  with_server(() => {
    new_frame("ann", "porch", porch_survey)
    send_all("ann", ["WORK", "REMOVE pin south to tray", "JACK beam", "REMOVE left up to yard"])
    power_loss()
    restart()
    send_all("bo", ["OPEN porch"])
    expect send("bo", "STATUS") == """
      OK work mode, 2 of 5 out, 0 props
        left is the damaged piece
        pin is out, at tray
        left is out, at yard
        beam is raised
        strut is raised
        beam is jacked for left
        beam is jacked for right
      """

    send_all("bo", ["REASSEMBLE"])
    expect send("bo", "RETURN pin north head south mark up").starts_with("ERR raised:")
    send_all("bo", [
      "RETURN left down {upright}",
      "LOWER",
      "RETURN pin north head south mark up",
      "FINISH",
    ])
  })
}

test "corrected joints survive a restart" {
  with_server(() => {
    new_frame("ann", "bay", bay_survey)
    send_all("ann", ["WORK", "JOINT tie left west", "JOINT tie cap except west"])
    power_loss()
    restart()
    send_all("bo", ["OPEN bay"])
    expect send("bo", "PLAN")
      == "OK remove 2 timbers and 0 pegs, and set 0 props\n  REMOVE cap up\n  REMOVE tie west"
    expect send("bo", "STATUS").starts_with("OK work mode, 0 of 5 out, 0 props\n")
  })
}

test "ruling out one direction doesn't open the way through a propped beam" {
  with_server(() => {
    new_frame("ann", "gate", pair_survey)
    send_all("ann", ["DAMAGED post", "WORK", "PROP beam for post"])
    expect send("ann", "JOINT post beam except north")
      == "OK post slides free of beam going down or south or east or west"
    expect send("ann", "PLAN").lines()[1..] == ["  REMOVE post south"]
    expect send("ann", "REMOVE post up to yard")
      .starts_with("ERR blocked: post can't move\n  its joint with beam only lets it go ")

    kill()
    restart()
    send_all("bo", ["OPEN gate"])
    expect send("bo", "SHOW post").lines().has("  JOINT post beam down south east west")
  })
}

// ## A disk that fails

test "a change that can't be saved isn't confirmed or shown" {
  with_server(() => {
    set_disk_fault(:full)
    expect send_last("ann", "NEW gate") == "ERR down: that wasn't saved; try again later"
    expect send("bo", "FRAMES") == "OK 0 frames"
  })
}

test "a change that may have been saved isn't called lost, and the lines after it aren't run" {
  with_server(() => {
    set_disk_fault(:error)
    expect send_last("ann", "NEW gate\nFRAMES")
      == "ERR unsure: that may not have been saved; check before you go on"
  })
}

// ## A fault in the middle of a step

// Has Ann send a line while something fails: the test runs many times, with a crash, a power loss
// or a disk fault at each write in turn. Returns any reply, and gives Bo a new connection.
fn send_through_faults(line: Str) -> Text {
  reply = simulate(() => write_bytes("ann", "{line}\n", 10s).bytes())
  reconnect("bo")
  reply.utf8_lossy().trim_prefix(greeting)
}

test "whatever fails, a removal is recorded whole or not at all, and a confirmed one is kept" {
  with_server(() => {
    send_all("ann", ["NEW gate", "TIMBER post head up mark south on ground", "WORK"])
    reply = send_through_faults("REMOVE post up to yard")

    send_all("bo", ["OPEN gate"])
    status = send("bo", "STATUS")
    was_saved = status == "OK work mode, 1 of 1 out, 0 props\n  post is out, at yard"
    was_dropped = status == "OK work mode, 0 of 1 out, 0 props"
    expect (was_saved and not reply.starts_with("ERR down"))
      or (was_dropped and not reply.starts_with("OK"))
  })
}

test "whatever fails, a JACK is recorded whole or not at all, and a confirmed one is kept" {
  with_server(() => {
    send_all("ann", [
      "NEW gate",
      "TIMBER post {upright} on ground",
      "TIMBER sill {upright} on ground",
    ])
    send_all("ann", ["WORK", "REMOVE sill up to yard"])
    reply = send_through_faults("JACK post")

    send_all("bo", ["OPEN gate", "REASSEMBLE"])
    is_raised = send("bo", "SHOW post").starts_with("OK post is raised")
    expect not reply.starts_with(if is_raised { "ERR down" } else { "OK" })
    expect send("bo", "RETURN sill down {upright}")
      .starts_with(if is_raised { "ERR raised:" } else { "OK" })
  })
}

test "whatever fails, a confirmed correction is kept, and the repair is as it was" {
  with_server(() => {
    send_all("ann", [
      "NEW gate",
      "TIMBER post {upright} on ground",
      "WORK",
      "REMOVE post up to yard",
    ])
    reply = send_through_faults("JOINT post ground east")

    send_all("bo", ["OPEN gate"])
    is_saved = send("bo", "SHOW post").ends_with("JOINT post ground east")
    expect not reply.starts_with(if is_saved { "ERR down" } else { "OK" })
    expect send("bo", "STATUS") == "OK work mode, 1 of 1 out, 0 props\n  post is out, at yard"
    expect send("bo", "GUIDE").contains("RETURN post {if is_saved { "west" } else { "down" }} ")
  })
}
