// A slow model of a small frame. It's written from the rules in README.md and NOTES.md, talks only
// in lines of text, and searches by trying every order. It uses none of the code that it checks.

pub const piece_count = 6
pub const earth = piece_count

// Opposites are side by side, so `way ^ 1` is the opposite of `way`.
pub const ways: List<Text> = ["up", "down", "north", "south", "east", "west"]

pub fn label(piece: Int) -> Text {
  if piece == earth { "ground" } else { "p{piece}" }
}

pub fn piece_named(name: Str) -> Int {
  if name == "ground" { return earth }
  name.trim_prefix("p").to_int() else panic("{name} is a piece")
}

pub fn way_named(name: Str) -> Int {
  ways.find_where(way => way == name) else panic("{name} is a way")
}

pub data Model {
  peg_heads: Map<Int, Int> = Map(),
  bearings: Set<(Int, Int)> = Set(),  // A piece and one of its supports.
  forbidden: Set<(Int, Int, Int)> = Set(),  // A piece, a way, and what stops it going that way.
  jointed: Set<(Int, Int)> = Set(),  // Each pair that has a JOINT, both ways round.
  excused: Set<Int> = Set(),  // The pieces that may go through what they rest on or carry.
  orientations: List<Text> = [],
  out: Set<Int> = Set(),
  props: Set<(Int, Int)> = Set(),
  paths: List<(Int, Int)> = [],  // Each piece that's out and the way that it went, oldest first.
  raised: Set<Int> = Set(),
  earlier: Set<Int> = Set(),  // What was already out at the first JACK.
}

// ## Joints

// A JOINT line, with the answer that it gets in survey mode and the model that it leaves.
pub fn Model.joining(
  self,
  piece: Int,
  other: Int,
  way_bits: Int,
  is_except: Bool = false,
) -> (Text, Text, Model) {
  named = [0, 1, 2, 3, 4, 5].filter(way => ((way_bits >> way) & 1) == 1)
  open = [0, 1, 2, 3, 4, 5].filter(way => {
    named.has(way) != is_except
      and not @forbidden.has((piece, way, other))
      and not (is_except and @goes_through(piece, way, other))
  })

  words = named.map(way => ways[way]).join(" ")
  line = "JOINT {label(piece)} {label(other)} {if is_except { "except " } else { "" }}{words}"
  if piece == other { return (line, "ERR bad:", self) }
  if open.is_empty() {
    return (line, if @jointed.has((piece, other)) { "ERR exists:" } else { "ERR bad:" }, self)
  }

  var after = copy self
  after.jointed.extend([(piece, other), (other, piece)])
  for way in 0..6 {
    if open.has(way) { continue }
    after.forbidden.add((piece, way, other))
    after.forbidden.add((other, way ^ 1, piece))
  }

  going = open.map(way => ways[way]).join(" or ")
  (line, "OK {label(piece)} slides free of {label(other)} going {going}", after)
}

// The same for an UNJOINT.
pub fn Model.unjoining(self, piece: Int, other: Int) -> (Text, Text, Model) {
  line = "UNJOINT {label(piece)} {label(other)}"
  if not @jointed.has((piece, other)) { return (line, "ERR missing:", self) }
  pair = [(piece, other), (other, piece)]
  after = Model {
    ..self,
    jointed: @jointed.filter(it => not pair.has(it)),
    forbidden: @forbidden.filter(it => not pair.has((it.0, it.2))),
  }

  (line, "OK {label(piece)} and {label(other)} have no joint now", after)
}

// Whether the unwritten joint of a timber and its support closes this way between the two.
fn Model.goes_through(self, piece: Int, way: Int, other: Int) -> Bool {
  (upper, lower) = if ways[way] == "down" { (piece, other) } else { (other, piece) }
  ways[way] is "up" | "down"
    and @bearings.has((upper, lower))
    and not @peg_heads.has(upper)
    and not @jointed.has((upper, lower))
}

// Whether a joint ties raised work to something that was in place when that went up.
pub fn Model.is_torn(self) -> Bool {
  @forbidden.any(((piece, way, other)) => {
    @raised.has(piece) and ways[way] == "up" and not @raised.has(other) and not @earlier.has(other)
  })
}

// ## Steps

// Returns none if the step isn't allowed.
pub fn Model.after(self, step: Str) -> Model? {
  if step.strip_prefix("JACK ") is some(jacked) { return @jacked(piece_named(jacked)) }
  if step == "LOWER" {
    if @raised.is_empty() or @out != @earlier { return none }
    return Model { ..self, raised: Set(), earlier: Set() }
  }

  [verb, name, word, ..] = step.words().list() else panic("{step} is a step")
  piece = piece_named(name)
  if @raised.has(piece) or (verb == "RETURN" and @earlier.has(piece)) { return none }
  var after = copy self
  is_possible = match verb {
    "REMOVE" => {
      after.paths.push((piece, way_named(word)))
      after.out.add(piece) and @slides(@out, piece, way_named(word))
    }
    "RETURN" => {
      after.paths.retain(it => it.0 != piece)
      after.out.swap_remove(piece) and @slides(@out, piece, way_named(word) ^ 1)
    }
    "PROP" => after.props.add(prop_in(step)) and not @peg_heads.has(piece)
    else => after.props.swap_remove(prop_in(step))
  }

  if is_possible and after.stands() and after.can_be_rebuilt() { after } else { none }
}

fn prop_in(step: Str) -> (Int, Int) {
  words = step.words().list()
  (piece_named(words[1]), piece_named(words[3]))
}

pub fn Model.slides(self, out: Set<Int>, piece: Int, way: Int) -> Bool {
  if @raised.has(piece) { return false }
  if not @excused.has(piece) and @collides(out, piece, way) { return false }
  if @peg_heads.get(piece) is some(head) and way != head { return false }
  for other in 0..=earth {
    if @is_out_of_way(out, piece, other) { continue }
    if @forbidden.has((piece, way, other)) { return false }
    if @peg_heads.has(other) and @bearings.has((other, piece)) { return false }
  }

  true
}

// Whether the piece would go through what it rests on or carries.
pub fn Model.collides(self, out: Set<Int>, piece: Int, way: Int) -> Bool {
  @bearings.any(((upper, lower)) => {
    not @peg_heads.has(upper)
      and not @jointed.has((upper, lower))
      and ((piece == upper and ways[way] == "down" and not @is_out_of_way(out, piece, lower))
        or (piece == lower and ways[way] == "up" and not @is_out_of_way(out, piece, upper)))
  })
}

// Whether `other` is out of the piece's way, once those in `out` have come out. A piece that came
// out before the first JACK goes back only when all that moved since is in place again.
fn Model.is_out_of_way(self, out: Set<Int>, piece: Int, other: Int) -> Bool {
  if @earlier.has(piece) { return out.has(other) and @earlier.has(other) }
  out.has(other) or @raised.has(other) or @earlier.has(other)
}

pub fn Model.stands(self) -> Bool {
  @bearings.all(it => {
    is_missing = @out.has(it.1) or @raised.has(it.1) != @raised.has(it.0)
    @out.has(it.0) or not is_missing or @props.has(it) or @jacks().has(it)
  })
}

// Each raised timber, and a support of it that isn't raised.
pub fn Model.jacks(self) -> List<(Int, Int)> {
  @bearings.keys()
    .filter(it => @raised.has(it.0) and not @peg_heads.has(it.0) and not @raised.has(it.1))
}

// Returns none if the piece can't be jacked.
pub fn Model.jacked(self, piece: Int) -> Model? {
  if @out.has(piece) or @raised.has(piece) { return none }
  if not @raised.is_empty() and @out != @earlier { return none }
  var raised = (copy @raised).union(Set.of([piece]))
  for _ in 0..piece_count {
    for other in 0..=earth {
      is_lifted = raised.any(rising => {
        @bearings.has((other, rising))
          or (@peg_heads.has(rising) and @bearings.has((rising, other)))
          or @forbidden.has((rising, 0, other))
      })

      if is_lifted and not @out.has(other) { raised.add(other) }
    }
  }

  if raised.has(earth) { none } else { Model { ..self, raised, earlier: @out } }
}

// ## Searches

// Whether some order of removals, of pieces in `allowed`, leads to a set that `is_goal` accepts.
pub fn Model.can_reach(
  self,
  start: Set<Int>,
  allowed: [Int],
  is_goal: fn(Set<Int>) -> Bool,
) -> Bool {
  var to_visit: List<Set<Int>> = [start]
  var seen = Set<List<Int>>()
  while to_visit.pop() is some(out) {
    if not seen.add(out.keys().sorted()) { continue }
    if is_goal(out) { return true }
    for piece in allowed {
      if not out.has(piece) and [0, 1, 2, 3, 4, 5].any(way => @slides(out, piece, way)) {
        to_visit.push((copy out).union(Set.of([piece])))
      }
    }
  }

  false
}

pub fn Model.can_be_rebuilt(self) -> Bool { @can_reach(Set(), @out.keys(), out => out == @out) }

// Whether removals, then JACKs of some of `jackable`, then more removals can take the target out,
// if just the `allowed` pieces may come out. It tries every such plan.
pub fn Model.can_free(self, target: Int, allowed: [Int], jackable: [Int]) -> Bool {
  @can_reach(@out, allowed, before => {
    var raisings: List<Model> = [Model { ..self, out: before }]
    for piece in jackable { raisings.append(raisings.filter_map(it => it.jacked(piece))) }
    raisings.any(it => it.can_reach(before, allowed, out => out.has(target)))
  })
}

// Whether the pieces could come out of the whole frame by just these paths, in this order.
pub fn Model.allows_in_order(self, paths: [(Int, Int)]) -> Bool {
  var out = Set<Int>()
  for (piece, way) in paths {
    if not @slides(out, piece, way) { return false }
    out.add(piece)
  }

  true
}

// Whether they could in any order, once those in `out` have.
pub fn Model.allows_in_some_order(self, out: Set<Int>, paths: [(Int, Int)]) -> Bool {
  paths.is_empty() or paths.any(((piece, way)) => {
    @slides(out, piece, way)
      and @allows_in_some_order(
        (copy out).union(Set.of([piece])),
        paths.filter(it => it.0 != piece),
      )
  })
}

// Whether the frame can be rebuilt with these pieces excused, but not if any one of them weren't.
pub fn Model.needs_just(self, excused: Set<Int>) -> Bool {
  Model { ..self, excused }.can_be_rebuilt() and excused.all(piece => {
    not Model { ..self, excused: excused.filter(it => it != piece) }.can_be_rebuilt()
  })
}

// Each set of excuses that lets the frame be rebuilt, and has none to spare.
pub fn Model.least_excuses(self) -> List<Set<Int>> {
  var sets: List<Set<Int>> = [Set()]
  for piece in @out {
    sets.append(sets.map(set => (copy set).union(Set.of([piece]))))
  }

  sets.filter(set => @needs_just(set))
}
