// Parses a line into a request.
import ./direction { are_square, Direction, Orientation }
import ./frame { Prop, Replacement }
import ./names { Name, Place }
import ./refusal { Refusal }
import ./survey { Joint, Kind, Piece, Wording }

pub type Request =
  | help
  | quit
  | list_frames
  | new_frame(Name)
  | open_frame(Name)
  | delete_frame(Name)
  | rehearse
  | end_rehearsal
  | query(Query)
  | command(Command)

// Whether a line is meant to send the steps after it somewhere else. That's known even of a line
// that's refused.
pub type Intent = switch_frame | rehearse | other

pub fn Request.intent(self) -> Intent {
  match self {
    :new_frame(_) | :open_frame(_) => :switch_frame
    :rehearse => :rehearse
    :help | :quit | :list_frames | :delete_frame(_) | :end_rehearsal => :other
    :query(_) | :command(_) => :other
  }
}

// Reads the open frame.
pub type Query = pieces | show(Name) | status | why(Name) | plan(may_jack: Bool) | guide | repairs

// Changes the open frame.
pub type Command =
  | add(name: Name, piece: Piece)
  | amend(name: Name, piece: Piece)
  | erase(Name)
  | join(joint: Joint, wording: Wording)
  | unjoin(Name, Name)
  | damaged(Name)
  | work
  | remove(name: Name, direction: Direction, place: Place?)
  | store(name: Name, place: Place)
  | replace(name: Name, replacement: Replacement?)
  | prop(Prop)
  | unprop(Prop)
  | jack(Name)
  | lower
  | reassemble
  | put_back(name: Name, direction: Direction, orientation: Orientation)
  | finish

// How each command is written, and what it does.
pub const manual: List<(Text, Text)> = [
  ("FRAMES", "list the frames"),
  ("NEW frame", "start the survey of a frame"),
  ("OPEN frame", "go on with a frame"),
  ("DELETE frame", "forget a frame that isn't under repair"),
  ("TIMBER name head DIR mark DIR on support...", "record a timber"),
  ("PEG name head DIR mark DIR through piece...", "record a peg, which is drawn toward its head"),
  ("JOINT piece other [except] DIR...", "record the ways that piece can slide free of other"),
  ("AMEND TIMBER|PEG name ...", "correct a piece's record"),
  ("UNJOINT piece other", "forget a joint"),
  ("ERASE piece", "forget a piece and its joints"),
  ("PIECES", "list the timbers and pegs"),
  ("SHOW piece", "show a piece, its joints and what depends on it"),
  ("STATUS", "show the mode, where each piece is stored, and the props"),
  ("DAMAGED piece", "name the piece that has to come out"),
  ("PLAN", "propose the removals and props that reach it"),
  ("PLAN JACK", "the same, but jack up the work above where that spares a removal"),
  ("WHY piece", "explain what blocks a piece in each direction"),
  ("REHEARSE", "try steps on a copy of the frame that only you see"),
  ("END", "throw that copy away"),
  ("WORK", "start dismantling, or go back to it"),
  ("REMOVE piece DIR to place...", "slide a piece out, and record where it's stored"),
  ("STORE piece at place...", "record that a stored piece has moved"),
  ("PROP timber for support", "set a prop under a timber, in place of one support"),
  ("UNPROP timber for support", "strike that prop"),
  ("JACK piece", "raise a piece on jacks, with all that has to go up with it"),
  ("REPLACE piece with label at place...", "record the new wood that will go back instead"),
  ("KEEP piece", "drop that replacement, so that the piece that came out goes back"),
  ("REASSEMBLE", "start putting the pieces back"),
  ("GUIDE", "propose the steps that make the frame whole"),
  ("RETURN piece DIR head DIR mark DIR", "slide a piece in, lying as it was surveyed"),
  ("LOWER", "set all the raised work down, and strike its jacks"),
  ("FINISH", "end the repair, once every piece is back and every prop is struck"),
  ("REPAIRS", "list the fitted replacements, and where the old pieces are"),
  ("HELP", "show this list"),
  ("QUIT", "close the connection"),
]

// Some editors begin a file with that invisible mark, and a file may be pasted after any line.
pub fn without_byte_order_mark(line: [u8]) -> [u8] {
  var rest = line
  while rest.strip_prefix("\u{feff}") is some(after) { rest = after }
  rest
}

// Empty lines and comments get no reply, so a survey or a guide can be sent just as it's written.
pub fn is_ignored(line: [u8]) -> Bool { line.trim().is_empty() or line.trim().starts_with("#") }

// Whether a connection's first line looks like some other protocol's. The listener turns away most
// HTTP requests itself, but not one that follows an empty line.
pub fn is_foreign(line: [u8]) -> Bool {
  if is_http_request(line) { return true }
  _ = parse(line) catch refusal { return refusal is :not_a_command }
  false
}

// Whether it's like `DELETE /x HTTP/1.1`, whose first word may well be a command.
fn is_http_request(line: [u8]) -> Bool {
  line.words().list() is [_, _, .., version] and version.upper_ascii().starts_with("HTTP/")
}

// What a line that couldn't be parsed was meant to do, going by its first word.
pub fn intent_of(line: [u8]) -> Intent {
  match first_word(line)[..] {
    "NEW" | "OPEN" => :switch_frame
    "REHEARSE" => :rehearse
    else => :other
  }
}

// It's in upper case, with any full-width letters made plain. The rest of the line needn't be
// UTF-8, and any kind of space ends a word.
fn first_word(line: [u8]) -> Text {
  var word = ""
  for c in line.utf8_lossy().chars {
    if not c.is_space() { word.push_char(plain_letter(c)) } else if not word.is_empty() { break }
  }

  word.upper_ascii()
}

fn plain_letter(c: Char) -> Char {
  if c is 'Ａ'..='Ｚ' | 'ａ'..='ｚ' { Char(u8(Int(c) - Int('Ａ') + Int('A'))) } else { c }
}

pub fn parse(line: [u8]) -> Request {
  words = (line.utf8() else fail Refusal.not_a_command).words().list()
  verb = (words.first() else fail Refusal.not_a_command).upper_ascii()
  match (verb[..], words[1..]) {
    ("HELP", []) => :help
    ("QUIT", []) => :quit
    ("FRAMES", []) => :list_frames
    ("NEW", [frame]) => :new_frame(parse_name(frame))
    ("OPEN", [frame]) => :open_frame(parse_name(frame))
    ("DELETE", [frame]) => :delete_frame(parse_name(frame))
    ("TIMBER" | "PEG", [name, ..]) =>
      :command(:add(parse_name(name), parse_piece(verb, words[2..])))
    ("AMEND", [kind, name, ..]) if kind.upper_ascii() is "TIMBER" | "PEG" =>
      :command(:amend(parse_name(name), parse_piece(kind.upper_ascii(), words[3..])))
    ("ERASE", [piece]) => :command(:erase(parse_name(piece)))
    ("JOINT", [first, second, _, ..]) => :command(parse_joint(first, second, words[3..]))
    ("UNJOINT", [a, b]) => :command(:unjoin(parse_name(a), parse_name(b)))
    ("PIECES", []) => :query(:pieces)
    ("SHOW", [piece]) => :query(:show(parse_name(piece)))
    ("STATUS", []) => :query(:status)
    ("DAMAGED", [piece]) => :command(:damaged(parse_name(piece)))
    ("PLAN", []) => :query(:plan(may_jack: false))
    ("PLAN", ["JACK"]) => :query(:plan(may_jack: true))
    ("WHY", [piece]) => :query(:why(parse_name(piece)))
    ("REHEARSE", []) => :rehearse
    ("END", []) => :end_rehearsal
    ("WORK", []) => :command(:work)
    ("REMOVE", [piece, direction]) =>
      :command(:remove(parse_name(piece), parse_direction(direction), none))
    ("REMOVE", [piece, direction, "to", _, ..]) =>
      :command(:remove(parse_name(piece), parse_direction(direction), parse_place(words[4..])))
    ("STORE", [piece, "at", _, ..]) => :command(:store(parse_name(piece), parse_place(words[3..])))
    ("PROP", [timber, "for", support]) => :command(:prop(parse_prop(timber, support)))
    ("UNPROP", [timber, "for", support]) => :command(:unprop(parse_prop(timber, support)))
    ("JACK", [piece]) => :command(:jack(parse_name(piece)))
    ("LOWER", []) => :command(:lower)
    ("REPLACE", [piece, "with", label, "at", _, ..]) => {
      replacement = Replacement { label: parse_name(label), place: parse_place(words[5..]) }
      :command(:replace(parse_name(piece), replacement))
    }
    ("KEEP", [piece]) => :command(:replace(parse_name(piece), none))
    ("GUIDE", []) => :query(:guide)
    ("REPAIRS", []) => :query(:repairs)
    ("REASSEMBLE", []) => :command(:reassemble)
    ("RETURN", [piece, direction, "head", head, "mark", mark]) => :command(
      :put_back(parse_name(piece), parse_direction(direction), parse_orientation(head, mark))
    )
    ("FINISH", []) => :command(:finish)
    else => fail misuse_of(verb)
  }
}

fn misuse_of(verb: Str) -> Refusal {
  if verb == "PLAN" { return :usage("PLAN [JACK]") }  // The manual has a line for each form.
  for (form, _) in manual {
    if form.cut(' ').0 == verb { return :usage(form) }
  }

  :not_a_command
}

// `words` is what follows the piece's name.
fn parse_piece(verb: Str, words: [Str]) -> Piece {
  ["head", head, "mark", mark, link, _, ..] = words else fail misuse_of(verb)
  kind: Kind = match (verb, link) {
    ("TIMBER", "on") => :timber
    ("PEG", "through") => :peg
    else => fail misuse_of(verb)
  }

  orientation = parse_orientation(head, mark)
  Piece { kind, orientation, supports: words[5..].map(word => parse_name(word)) }
}

fn parse_joint(first: Str, second: Str, words: [Str]) -> Command {
  wording: Wording = if words is ["except", _, ..] { :excepted } else { :listed }
  slides = match wording {
    :listed => {
      open = words.map(word => parse_direction(word))
      Direction.all.filter(direction => open.has(direction))
    }
    :excepted => {
      closed = words[1..].map(word => parse_direction(word))
      Direction.all.filter(direction => not closed.has(direction))
    }
  }

  if slides.is_empty() { fail misuse_of("JOINT") }
  :join(Joint { first: parse_name(first), second: parse_name(second), slides }, wording)
}

fn parse_orientation(head_word: Str, mark_word: Str) -> Orientation {
  (head, mark) = (parse_direction(head_word), parse_direction(mark_word))
  if not are_square(head, mark) { fail Refusal.bad_orientation }
  Orientation { head, mark }
}

fn parse_direction(word: Str) -> Direction {
  Direction.from_name(word) else fail Refusal.bad_direction
}

fn parse_name(word: Str) -> Name { Name.of(word) else fail Refusal.bad_name }

fn parse_place(words: [Str]) -> Place { Place.of(words.join(" ")) else fail Refusal.bad_place }

fn parse_prop(timber: Str, support: Str) -> Prop {
  Prop { under: parse_name(timber), instead_of: parse_name(support) }
}
