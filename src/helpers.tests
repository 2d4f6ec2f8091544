// Lets a test type at a frame, with no server and no disk, and has the frames that tests share.
import ./commands
import ./frame { Frame }
import ./protocol
import ./queries
import ./reply { Reply }

// Returns the reply, without the empty line at its end.
pub fn send(edit frame: Frame, line: Str) -> Text {
  answer = respond(edit frame, line) catch refusal { reply.refused(refusal) }
  answer.encode().trim_suffix("\n\n")
}

fn respond(edit frame: Frame, line: Str) -> Reply {
  match protocol.parse(line) {
    :query(query) => queries.run(frame, query)
    :command(command) => commands.run(edit frame, command)
    else => panic("that request needs a connection")
  }
}

// Each line has to be accepted.
pub fn send_all(edit frame: Frame, lines: [Str]) {
  for line in lines {
    answer = send(edit frame, line)
    if not answer.starts_with("OK") { panic("{line} got {answer}") }
  }
}

// Each line has to be refused with its code, and change nothing.
pub fn expect_refusals(before: Frame, cases: [(Str, Str)]) {
  for (line, code) in cases {
    var frame = copy before
    expect send(edit frame, line).starts_with("ERR {code}:")
    expect frame == before
  }
}

// ## Frames
// Each `_after` function makes a new frame in survey mode, and then sends it `lines`.

pub fn frame_after(lines: [Str]) -> Frame { surveyed([], lines) }

fn surveyed(survey: [Text], lines: [Str]) -> Frame {
  var frame = Frame()
  send_all(edit frame, survey.map(line => line[..]) + lines)
  frame
}

// Timbers that stand on the ground, and whatever `lines` add to them.
pub fn loose_timbers(names: [Str], lines: [Str]) -> Frame {
  surveyed(names.map(name => "TIMBER {name} head up mark south on ground"), lines)
}

// A beam on a post.
pub const pair_survey: List<Text> = [
  "TIMBER post head up mark south on ground",
  "TIMBER beam head east mark up on post",
]

pub fn pair_after(lines: [Str]) -> Frame { surveyed(pair_survey, lines) }

// A tie beam is pegged into one post and dropped into the other. A cap lies over it and rests on
// both posts, and a strut leans on the beam's side, where it's in nobody's way.
pub const gate_survey: List<Text> = [
  "TIMBER west head up mark south on ground",
  "TIMBER east head up mark south on ground",
  "TIMBER beam head east mark up on west east",
  "TIMBER cap head east mark up on west east",
  "TIMBER strut head up mark south on beam",
  "PEG pin head south mark up through west beam",
  "JOINT west ground up",
  "JOINT east ground up",
  "JOINT beam west up east",
  "JOINT beam east up",
  "JOINT cap west up",
  "JOINT cap east up",
  "JOINT cap beam except down",
  "JOINT strut beam up down north south east west",
]

pub fn gate_after(lines: [Str]) -> Frame { surveyed(gate_survey, lines) }

pub fn gate() -> Frame { gate_after([]) }

// The gate with its beam out, ready to be put together again.
pub fn opened_gate() -> Frame {
  gate_after([
    "DAMAGED beam",
    "WORK",
    "REMOVE pin south to tray",
    "REMOVE cap up to yard",
    "PROP strut for beam",
    "REMOVE beam up to shop",
    "REASSEMBLE",
  ])
}

// A beam on two posts is pegged to the left one, which is damaged. A strut stands on the beam.
pub const porch_survey: List<Text> = [
  "TIMBER left head up mark south on ground",
  "TIMBER right head up mark south on ground",
  "TIMBER beam head east mark up on left right",
  "TIMBER strut head up mark south on beam",
  "PEG pin head south mark up through beam left",
  "JOINT left ground up",
  "JOINT right ground up",
  "JOINT beam left up",
  "JOINT beam right up",
  "JOINT strut beam up",
  "DAMAGED left",
]

pub fn porch_after(lines: [Str]) -> Frame { surveyed(porch_survey, lines) }

// The porch with its pin drawn and its beam raised, and then whatever `lines` do to it.
pub fn raised_porch(lines: [Str]) -> Frame {
  porch_after(["WORK", "REMOVE pin south to tray", "JACK beam"] + lines)
}

// A damaged tie slides through two posts. A beam lifts off them, and a cap stands on the right one.
pub const bay_survey: List<Text> = [
  "TIMBER left head up mark south on ground",
  "TIMBER right head up mark south on ground",
  "TIMBER tie head east mark up on left right",
  "TIMBER beam head east mark up on left right",
  "TIMBER cap head up mark east on right",
  "JOINT left ground up",
  "JOINT right ground up",
  "JOINT tie left east west",
  "JOINT tie right east west",
  "JOINT beam left up",
  "JOINT beam right up",
  "DAMAGED tie",
]

pub fn bay_after(lines: [Str]) -> Frame { surveyed(bay_survey, lines) }
