// Parses a line into a request.
import ./names { Name }
import ./refusal { Refusal }

pub type Request = help | quit | list_frames | new_frame(Name)

// How each command is written, and what it does.
pub const manual: List<(Text, Text)> = [
  ("FRAMES", "list the frames"),
  ("NEW frame", "start the survey of a frame"),
  ("HELP", "show this list"),
  ("QUIT", "close the connection"),
]

pub fn parse(line: [u8]) -> Request {
  words = (line.utf8() else fail Refusal.not_a_command).words().list()
  verb = (words.first() else fail Refusal.not_a_command).upper_ascii()
  match (verb[..], words[1..]) {
    ("HELP", []) => :help
    ("QUIT", []) => :quit
    ("FRAMES", []) => :list_frames
    ("NEW", [frame]) => :new_frame(name(frame))
    else => fail misuse_of(verb)
  }
}

fn misuse_of(verb: Str) -> Refusal {
  for (form, _) in manual {
    if form.cut(' ').0 == verb { return :usage(form) }
  }

  :not_a_command
}

fn name(word: Str) -> Name { Name.of(word) else fail Refusal.bad_name }
