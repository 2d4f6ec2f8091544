// Searches for a way to reach one piece by removals, then JACKs, then more removals.
//
// Taking a piece out never blocks another, nor makes more rise with it. So if some pieces are
// enough to remove, then it works to take out all of them that are free, raise all that can rise,
// and take out the rest. The search starts from that, and leaves out whatever it can do without.
import bitset { BitSet }
import graph { Graph }
import ./frame { Frame }
import ./interlock { Id, Interlock, Sweep }
import ./lifting
import ./survey { ground }

// What comes out first, the pieces to jack in turn, and what comes out then.
pub data Stages { before: List<Id>, jacked: List<Id>, after: List<Id> }

// `plain` is what has to come out with no jack, if that's possible. The result has no more timbers,
// and no removal or JACK that could be spared. It's none if jacks don't help.
pub fn stages(frame: Frame, interlock: Interlock, target: Id, plain: BitSet?) -> Stages? {
  search = Search(frame, interlock, target)
  var split = try search.choose_removals(plain)
  if split.raised.is_empty() { return none }
  search.raise_less(edit split)
  search.put_off_supports(edit split)
  Stages {
    before: split.before.list(),
    jacked: search.roots(split.raised),
    after: split.after.list(),
  }
}

type Search {
  frame: read Frame,
  interlock: read Interlock,
  target: Id,
  in_place: BitSet,
  lifts: Graph,      // From each thing that's in place, to those that have to rise with it.
  lifted_by: Graph,  // The same links, the other way.
}

fn Search.new(frame: Frame, interlock: Interlock, target: Id) -> Search {
  var in_place = BitSet()
  for name, _ in frame.survey.pieces {
    if not frame.out.has(name) { in_place.add(interlock.id(name)) }
  }

  var lifted = List.filled(interlock.names.size, List<Int>())
  for (rising, other) in lifting.links(frame.survey) {
    if frame.out.has(rising) or frame.out.has(other) { continue }
    lifted[interlock.id(rising)].push(interlock.id(other))
  }

  lifts = Graph.of_lists(lifted)
  Search { frame, interlock, target, in_place, lifted_by: lifts.reversed(), lifts }
}

// What happens to each piece that's disturbed.
type Split { before: BitSet, raised: BitSet = BitSet(), after: BitSet = BitSet() }

fn Split.removed(self) -> BitSet { union(@before, @after) }

// None of them could be spared, but another choice may have fewer.
fn Search.choose_removals(self, plain: BitSet?) -> Split? {
  known = plain else return @spare_removals(@in_place, known: BitSet())

  // Drawing other pegs may let a timber rise, where it would otherwise have to come out. If they
  // spare one with no jack, that isn't PLAN's answer, so PLAN's own pieces are tried instead.
  split = try @spare_removals(union(known, @interlock.pegs), known)
  if split.raised.is_empty() and not known.has_all(split.before) {
    return @spare_removals(known, known)
  }

  split
}

// Removes some of the `allowed` pieces, none of which could be spared. It tries to spare timbers
// first, and those from the top down, since a support is surveyed before what rests on it. Of the
// pegs, it keeps to those that are `known` to be enough.
fn Search.spare_removals(self, allowed: BitSet, known: BitSet) -> Split? {
  var split = try @attempt(allowed), kept = copy allowed
  for piece in allowed.list().sorted_by(id => (@interlock.pegs.has(id), known.has(id), -id)) {
    kept.remove(piece)
    if not split.removed().has(piece) { continue }
    if @attempt(kept) is some(smaller) { split = smaller } else { kept.add(piece) }
  }

  @attempt(kept)
}

// Takes out all that it may, and raises all that it can. Returns none if the target stays in.
fn Search.attempt(self, allowed: BitSet) -> Split? {
  var sweep = @interlock.sweep()
  before = sweep.take_all(@interlock, allowed)
  if before.has(@target) { return Split { before } }

  standing = without(@in_place, before)
  raised = without(standing, reached(@lifted_by, [@target, @interlock.id(ground)], standing))
  after = @take_from_under(sweep, raised, without(without(allowed, before), raised))
  if after.has(@target) { Split { before, raised, after } } else { none }
}

fn Search.take_from_under(self, take sweep: Sweep, raised: BitSet, allowed: BitSet) -> BitSet {
  for piece in raised.list() { sweep.take_out(@interlock, piece) }
  sweep.take_all(@interlock, allowed)
}

// Leaves down each piece that needn't rise, and so whatever would have lifted it.
fn Search.raise_less(self, edit split: Split) {
  var sweep = @interlock.sweep()
  for piece in split.before.list() { sweep.take_out(@interlock, piece) }
  for piece in split.raised.list() {
    if not split.raised.has(piece) { continue }
    fewer = without(split.raised, reached(@lifted_by, [piece], split.raised))
    if @take_from_under(copy sweep, fewer, split.after).has(@target) { split.raised = fewer }
  }
}

// A support that comes out before its load has gone takes a prop. So it's put off until after the
// jacks, unless it, or a piece that waits for it, would then go up with them.
fn Search.put_off_supports(self, edit split: Split) {
  in_the_way = reached(@lifts, split.raised.list(), split.before)
  var loads = union(split.raised, split.after).list(), tried = BitSet()
  while loads.pop() is some(load) {
    for name in @frame.survey.pieces[@interlock.names[load]].supports {
      support = @interlock.id(name)
      if not split.before.has(support) or not tried.add(support) { continue }
      before = @interlock.removable(without(split.before, BitSet.of([support])))
      later = without(split.before, before)
      if later.has_any(in_the_way) { continue }
      split.before = before
      split.after.add_all(later)
      loads.append(later.list())
    }
  }
}

// The pieces to jack so that all of `raised` goes up. None lifts another, and each is a timber
// unless only a peg will do.
fn Search.roots(self, raised: BitSet) -> List<Id> {
  // A piece that's kept isn't lifted by an earlier one, and the second pass sees to the later ones.
  candidates =
    @not_lifted_by_earlier(raised.list().sorted_by(id => @interlock.pegs.has(id)), raised)
  @not_lifted_by_earlier(candidates.reversed(), raised).sorted()
}

fn Search.not_lifted_by_earlier(self, pieces: [Id], raised: BitSet) -> List<Id> {
  var down = copy raised, kept = List<Id>()
  for piece in pieces {
    if not down.has(piece) { continue }
    kept.push(piece)
    down.remove_all(reached(@lifts, [piece], down))
  }

  kept
}

// The starts, and all that they lead to by way of the pieces in `within`.
fn reached(links: Graph, starts: [Id], within: BitSet) -> BitSet {
  var is_marked = List.filled(links.node_count, false), found = BitSet()
  for start in starts {
    if start >= links.node_count { panic("every id is in the graph") }
    for id in links.mark_reached(edit is_marked, [start], (_, to) => within.has(to)) {
      found.add(id)
    }
  }

  found
}

fn union(take a: BitSet, b: BitSet) -> BitSet {
  a.add_all(b)
  a
}

fn without(a: BitSet, b: BitSet) -> BitSet {
  var left = copy a
  left.remove_all(b)
  left
}
