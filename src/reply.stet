// The form of every reply: a line that begins with OK or ERR, any details indented below it, and
// then an empty line.
import ./direction
import ./names { max_name_bytes, max_place_bytes, Name }
import ./refusal { Obstacle, Refusal }

pub data Reply { status: Text, summary: Text, details: List<Text> }

pub fn Reply.encode(self) -> Text {
  var text = "{@status} {@summary}\n"
  for line in @details { text.add("  {line}\n") }
  text + "\n"
}

pub fn ok(summary: Str, take details: List<Text> = []) -> Reply {
  Reply { status: "OK", summary, details }
}

// `code` is one word that a program can rely on.
pub fn error(code: Str, summary: Str, take details: List<Text> = []) -> Reply {
  Reply { status: "ERR {code}:", summary, details }
}

pub fn refused(refusal: Refusal) -> Reply {
  match refusal {
    :not_a_command => error("unknown", "that isn't a command; HELP lists them")
    :usage(form) => error("usage", form)
    :bad_name => error("bad", "a name is one printable word of up to {max_name_bytes} bytes")
    :bad_place => error("bad", "a place is printable text of up to {max_place_bytes} bytes")
    :bad_direction => error("bad", "the directions are up, down, north, south, east and west")
    :bad_orientation => error("bad", "the mark has to face at right angles to the head")
    :named_twice(name) => error("bad", "{name} is named twice")
    :no_open_frame => error("closed", "no frame is open; use OPEN or NEW")
    :no_such_piece(name) => error("missing", "there's no piece called {name}")
    :no_such_frame(name) => error("missing", "there's no frame called {name}")
    :no_such_joint(a, b) => error("missing", "there's no joint between {a} and {b}")
    :needed_by(name) => error("needed", "{name} depends on it; AMEND or ERASE that first")
    :no_such_prop(under, support) => error("missing", "{under} has no prop for {support}")
    :name_in_use(name) => error("exists", "the name {name} is in use")
    :label_in_use(label, piece) =>
      error("exists", "{label} is on record as a replacement for {piece}")
    :no_common_way(a, b, recorded) => {
      ways = direction.either(recorded)
      error("exists", "{a} slides free of {b} only going {ways}; UNJOINT {a} {b} to start again")
    }
    :no_way_left(a, b) =>
      error("bad", "that leaves {a} no way to slide free of {b}, since one rests on the other")
    :full(things, limit) => error("full", "there's only room for {limit} {things}")
    :wrong_mode(current, needed) =>
      error("mode", "that needs {needed.name} mode, and the frame is in {current.name} mode")
    :place_needed => error("usage", "say where it's stored: REMOVE piece DIR to place...")
    :rehearsing => error("mode", "END the rehearsal first")
    :not_rehearsing => error("mode", "there's no rehearsal to end")
    :already_out(name) => error("out", "{name} is already out")
    :in_place(name) => error("in", "{name} is in place")
    :does_not_rest_on(timber, support) =>
      error("bad", "{timber} isn't a timber that rests on {support}")
    :already_propped(under, support) => error("exists", "{under} already has a prop for {support}")
    :prop_in_use(under) => error("needed", "{under} would fall without that prop")
    :nothing_damaged => error("missing", "no piece has been named as DAMAGED")
    :locked_in(name, blockers) => {
      lines = blockers.map(((way, names)) => "{way.name}: {names.join(" ")}")
      error("locked", "no order of removals frees {name}; these can never come out", lines)
    }
    :wrong_way_round(name, surveyed) => error("turned", "{name} goes back {surveyed.describe()}")
    :unfinished(out, raised, props) => {
      lifted = raised.map(name => "{name} is still raised")
      standing = props.map(prop => "{prop.under} is still propped for {prop.instead_of}")
      error("unfinished", "the frame isn't whole yet", still_out(out) + lifted + standing)
    }
    :raised(name) => error("raised", "{name} is raised")
    :out_before_jack(name) =>
      error("raised", "{name} came out before the work was raised; LOWER that first")
    :too_late_to_jack(out) =>
      error("raised", "no more can be raised until these are back", still_out(out))
    :too_soon_to_lower(out) =>
      error("blocked", "the raised work can't come down until these are back", still_out(out))
    :nothing_raised => error("missing", "nothing is raised")
    :would_tear(name, holder) =>
      error("raised", "{name} couldn't have gone up with that joint to {holder}; LOWER it first")
    :would_strand(out) => {
      lines = out.map(name => "{name} couldn't get back in")
      error("blocked", "that leaves no way back; return these first, or clear their way", lines)
    }
    :busy => error("busy", "the server couldn't work that out just now; try again")
    :blocked(name, obstacles) =>
      error("blocked", "{name} can't move", obstacles.map(obstacle => explain(name, obstacle)))
  }
}

fn still_out(names: [Name]) -> List<Text> { names.map(name => "{name} is still out") }

// Says why the named piece can't move.
pub fn explain(name: Name, obstacle: Obstacle) -> Text {
  match obstacle {
    :joint(partner, slides) => "its joint with {partner} only lets it go {direction.either(slides)}"
    :draws_only(head) => "it's a peg, and only goes {head.name}"
    :through_load(timber) => "it would pass through {timber}, which rests on it"
    :through_support(support) => "it would pass through {support}, which it rests on"
    :pegged_by(peg) => "peg {peg} locks it"
    :unpropped_load(timber) => "{timber} rests on it; remove that, or PROP {timber} for {name}"
    :missing_support(support) => "it rests on {support}; return that, or PROP {name} for {support}"
    :nothing_to_peg(piece) => "it goes through {piece}, which is still out"
    :shuts_out(piece) => "{piece} couldn't get back in after it"
    :grounded(piece) => "{piece} would have to rise, and the ground holds it"
  }
}
