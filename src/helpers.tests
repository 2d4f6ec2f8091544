// Lets a test type at a frame, with no server and no disk.
import ./commands
import ./frame { Frame }
import ./protocol
import ./queries
import ./reply

// Returns the reply, without the empty line at its end.
pub fn send(edit frame: Frame, line: Str) -> Text {
  answer = respond(edit frame, line) catch refusal { reply.refused(refusal) }
  answer.trim_suffix("\n\n")
}

fn respond(edit frame: Frame, line: Str) -> Text {
  match protocol.parse(line) {
    :query(query) => queries.run(frame, query)
    :command(command) => commands.run(edit frame, command)
    else => panic("that request needs a connection")
  }
}

// Each line has to be accepted.
pub fn send_all(edit frame: Frame, lines: [Str]) {
  for line in lines {
    answer = send(edit frame, line)
    if not answer.starts_with("OK") { panic("{line} got {answer}") }
  }
}

pub fn frame_after(lines: [Str]) -> Frame {
  var frame = Frame()
  send_all(edit frame, lines)
  frame
}
