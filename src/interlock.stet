// Which pieces stand in each other's way, indexed for searching.
//
// Taking a piece out never blocks another. So if a set of pieces can come out in some order, then
// taking any free one of them at each step finds such an order, and nothing here backtracks.
// A support counts only as something in the way, since a prop can always take its load.
part proofs/interlock

import bitset { BitSet }
import ./blocking {
  Block, can_come_apart, has_block, is_dismantling, is_free, is_order_for, joint_makes, Order,
  peg_makes, Rules,
}
import ./direction { Direction, opposite }
import ./names { Name }
import ./survey { ground, Piece, Survey }
import ./unwritten

// A piece's position in the survey. The ground comes after the last piece.
pub type Id = Size

// One piece going in one direction, numbered by `way_of`.
type Way = Size

const ways_per_piece = Direction.all.size

fn way_of(piece: Id, direction: Direction) -> Way { piece * ways_per_piece + Int(direction) }
fn piece_of(way: Way) -> Id { way / ways_per_piece }

pub type Interlock {
  pub readonly names: List<Name>,
  ids: Map<Name, Id>,
  pub readonly pegs: BitSet,      // Those that aren't absent.
  blockers: List<List<Id>>,       // For each way, what has to come out first.
  blocked_ways: List<List<Way>>,  // The same links, from each blocker.
}
  // The names and ids agree.
  claim every id, name in @names { @ids.get(name) == id }
  claim every name, id in @ids { @names.get(id) == name }
  claim @names.last() == ground

  // Each link is listed as often from one end as from the other.
  claim @blockers.size == (@names.size - 1) * ways_per_piece and @blocked_ways.size == @names.size
  claim every ids in @blockers {
    every id in ids { id < @names.size }
  }
  claim every way, ids in @blockers {
    every id, ways in @blocked_ways { ids.count_of(id) == ways.count_of(way) }
  }

// The pieces that are `absent` block nothing, and mustn't be asked about. Those that are `excused`
// may go through what they rest on or carry.
pub fn Interlock.new(survey: Survey, absent: [Name], excused: [Name] = []) -> Interlock {
  claim result.describes(Rules { survey, absent, excused })

  names = survey.pieces.keys() + [ground]
  var interlock = Interlock {
    names,
    ids: Map.of_pairs(List.filled_by(names.size, id => (names[id], Id(id)))),
    pegs: BitSet(),
    blockers: List.filled(survey.pieces.size * ways_per_piece, List<Id>()),
    blocked_ways: List.filled(names.size, List<Way>()),
  }

  ignored = Set.of(absent)
  spec empty = interlock
  for at, joint in survey.joints {
    invariant interlock.names == empty.names
    invariant every block: Block {
      interlock.has(block)
        == (block.piece != ground
          and not ignored.has(block.blocker)
          and any done in survey.joints[..at] { joint_makes(done, block) })
    }

    if not ignored.has(joint.second) {
      interlock.block(joint.first, joint.second, way => not joint.lets_slide(joint.first, way))
    }

    if not ignored.has(joint.first) {
      interlock.block(joint.second, joint.first, way => not joint.lets_slide(joint.second, way))
    }
  }

  spec joined = interlock
  for name, piece in survey.pieces {
    invariant interlock.names == empty.names
    invariant every block: Block {
      interlock.has(block)
        == (joined.has(block)
          or (block.piece != ground
            and not ignored.has(block.blocker)
            and not _rest.has(block.blocker)
            and survey.pieces.get(block.blocker) is some(peg)
            and peg_makes(peg, block)))
    }

    if piece.kind is not :peg or ignored.has(name) { continue }
    interlock.add_peg(name, piece)
  }

  let_through = Set.of(excused)
  rests = unwritten.pairs(survey)
  spec pegged = interlock
  for at, (timber, support) in rests {
    invariant interlock.names == empty.names
    invariant every block: Block {
      interlock.has(block)
        == (pegged.has(block)
          or (block.piece != ground
            and not ignored.has(block.blocker)
            and not let_through.has(block.piece)
            and ((block.direction is :down and rests[..at].has((block.piece, block.blocker)))
              or (block.direction is :up and rests[..at].has((block.blocker, block.piece))))))
    }

    if not ignored.has(support) and not let_through.has(timber) {
      interlock.block(timber, support, way => way == unwritten.closed_way)
    }

    if not ignored.has(timber) and not let_through.has(support) {
      interlock.block(support, timber, way => way == opposite(unwritten.closed_way))
    }
  }

  interlock
}

fn Interlock.add_peg(edit self, name: Name, peg: Piece) {
  require peg.kind is :peg
  claim @names == old @names
  claim every block: Block {
    @has(block)
      == ((old self).has(block)
        or (block.piece != ground and block.blocker == name and peg_makes(peg, block)))
  }

  @pegs.add(@id(name))
  for at, held in peg.supports {
    invariant every block: Block {
      @has(block)
        == ((old self).has(block)
          or (block.piece != ground
            and block.blocker == name
            and peg.supports[..at].has(block.piece)))
    }

    @block(held, name, _ => true)
  }

  // A way that waits for its own piece never opens.
  @block(name, name, direction => direction != peg.orientation.head)
}

fn Interlock.block(edit self, name: Name, blocker_name: Name, is_blocked: fn(Direction) -> Bool) {
  claim @names == old @names
  claim every block: Block {
    @has(block)
      == ((old self).has(block)
        or (name != ground
          and block.blocker == blocker_name
          and block.piece == name
          and is_blocked(block.direction)))
  }

  if name == ground { return }
  (piece, blocker) = (@id(name), @id(blocker_name))
  for at, direction in Direction.all {
    invariant every block: Block {
      @has(block)
        == ((old self).has(block)
          or (block.blocker == blocker_name
            and block.piece == name
            and Int(block.direction) < at
            and is_blocked(block.direction)))
    }

    if is_blocked(direction) { @link(way_of(piece, direction), blocker) }
  }
}

fn Interlock.link(edit self, way: Way, blocker: Id) {
  claim @names == old @names and identical(@ids, old @ids)
  claim way < @blockers.size
    and @blockers == (old @blockers).with_item_at(way, old @blockers[way] + [blocker])

  @blockers[way].push(blocker)
  @blocked_ways[blocker].push(way)
}

// Whether this has the survey's pieces, and a link just where one of them blocks another.
pub spec fn Interlock.describes(self, rules: Rules) -> Bool {
  every name: Name {
    @ids.has(name) == (name == ground or rules.survey.pieces.has(name))
  }
    and every block: Block {
      @has(block) == (block.piece != ground and has_block(rules, block))
    }
}

pub fn Interlock.id(self, name: Name) -> Id {
  @ids.get(name) else panic("the name is in the survey")
}

// ## Taking pieces out, in thought

pub type Sweep {
  waiting: List<Int>,  // How many blockers each way has left.
  opened: List<Way>,  // The ways that have none left, until a search takes them off.
  pub readonly taken_out: ProofOnly<List<Name>> = proof_only([]),  // In order.
}

// Whether the counts are right for the pieces that have been taken out.
pub spec fn Sweep.follows(self, interlock: Interlock) -> Bool {
  @waiting.size == interlock.blockers.size and every way, ids in interlock.blockers {
    @waiting[way] == count_left(ids, interlock.names, @taken_out)
  }
}

// Whether nothing has been taken out yet, nor any way taken off.
pub spec fn Sweep.is_new(self, interlock: Interlock) -> Bool {
  @follows(interlock)
    and @taken_out.is_empty()
    and every way: Way { @opened.has(way) == (@waiting.get(way) == 0) }
}

pub fn Interlock.sweep(self) -> Sweep {
  claim result.is_new(self)

  waiting = @blockers.map(ids => Int(ids.size))
  Sweep { opened: open_ways(waiting), waiting }
}

pub fn Sweep.is_open(self, piece: Id, direction: Direction) -> Bool {
  @waiting[way_of(piece, direction)] == 0
}

pub fn Sweep.has_open_way(self, piece: Id) -> Bool {
  Direction.all.any(direction => @is_open(piece, direction))
}

// The pieces that have had a way open since this was last called.
pub fn Sweep.take_opened(edit self) -> List<Id> {
  replace(edit @opened, []).map(way => piece_of(way))
}

fn open_ways(waiting: [Int]) -> List<Way> {
  claim every way: Way { result.has(way) == (waiting.get(way) == 0) }

  var ways = List<Way>()
  for way, count in waiting {
    if count == 0 { ways.push(way) }
  }

  ways
}

pub fn Sweep.take_out(edit self, interlock: Interlock, piece: Id) {
  claim piece < interlock.names.size and @taken_out == old @taken_out + [interlock.names[piece]]
  claim if (old self).follows(interlock) and not (old @taken_out).has(interlock.names[piece]) {
    @follows(interlock) and every way: Way {
      @opened.has(way)
          == ((old @opened).has(way) or (@waiting.get(way) == 0 and (old @waiting).get(way) != 0))
        and if (old @waiting).get(way) == 0 { @waiting.get(way) == 0 }
    }
  }

  ways = interlock.blocked_ways[piece]

  // Each count falls by as many links as it had to this piece.
  spec is_sound = @follows(interlock) and not @taken_out.has(interlock.names[piece])
  prove every ids in interlock.blockers {
    if is_sound {
      count_left(ids, interlock.names, @taken_out + [interlock.names[piece]])
        == count_left(ids, interlock.names, @taken_out) - ids.count_of(piece)
    }
  }

  for at, way in ways {
    invariant every other, count in @waiting {
      count == (old @waiting)[other] - ways[..at].count_of(other)
    }

    @waiting[way] -= 1
    if @waiting[way] == 0 { @opened.push(way) }
  }

  @taken_out = proof_only(@taken_out + [interlock.names[piece]])
}

// Takes out each `allowed` piece as it comes free, and returns those that did.
pub fn Sweep.take_all(edit self, interlock: Interlock, allowed: BitSet) -> BitSet {
  claim every id: Id { allowed.has(id) or not result.has(id) }
  claim if (old self).is_new(interlock) {
    @has_dismantled(interlock, result) and interlock.leaves_none_free(allowed, result)
  }

  spec was_new = @is_new(interlock)
  var removed = BitSet()
  while @opened.pop() is some(way) {
    invariant if was_new { @follows(interlock) and @has_dismantled(interlock, removed) }
    invariant if was_new {
      every other in @opened { @waiting.get(other) == 0 }
    }

    invariant if was_new {
      every other, count in @waiting {
        count != 0
          or @opened.has(other)
          or removed.has(piece_of(other))
          or not allowed.has(piece_of(other))
      }
    }

    piece = piece_of(way)
    if allowed.has(piece) and removed.add(piece) {
      spec direction = Direction.all[way % ways_per_piece]
      prove every rules: Rules {
        if was_new and interlock.describes(rules) {
          is_dismantling(rules, @taken_out + [interlock.names[piece]])
        }
      } by {
        open_is_free(self, interlock, rules, piece, direction)
        blocking.one_more(rules, @taken_out, interlock.names[piece], direction)
      }

      @take_out(interlock, piece)
    }
  }

  removed
}

// The pieces that can come out if only those in `allowed` may be moved.
pub fn Interlock.removable(self, allowed: BitSet) -> BitSet {
  claim every id: Id { allowed.has(id) or not result.has(id) }

  // They do come out, in some order, and no other piece that's allowed is free once they have.
  claim every rules: Rules {
    if @describes(rules) {
      any order: Order {
        is_dismantling(rules, order.names)
          and every id, name in @names { order.names.has(name) == result.has(id) }
      }
    }
  }

  claim @leaves_none_free(allowed, result)

  var sweep = @sweep()
  sweep.take_all(self, allowed)
}

// Those of the pieces that can't come out, if all the others stay but those that are `absent`.
pub fn stuck_among(
  survey: Survey,
  absent: [Name],
  pieces: [Name],
  excused: [Name] = [],
) -> List<Name> {
  claim result.is_empty() == can_come_apart(Rules { survey, absent, excused }, pieces)

  interlock = Interlock(survey, absent, excused)
  spec rules = Rules { survey, absent, excused }
  ids = pieces.map(name => interlock.id(name))
  allowed = BitSet.of(ids)
  removable = interlock.removable(allowed)
  prove every id, name in interlock.names { allowed.has(id) == pieces.has(name) }
  prove every order: Order {
    if is_order_for(rules, order, pieces) {
      every id in ids { removable.has(id) }
    }
  } by {
    takes_all_of(interlock, rules, allowed, removable, order.names)
  }

  prove every order: Order {
    if is_dismantling(rules, order.names)
        and (every id, name in interlock.names { order.names.has(name) == removable.has(id) })
        and (every id in ids { removable.has(id) }) {
      is_order_for(rules, order, pieces)
    }
  }

  ids.filter(id => not removable.has(id)).map(id => interlock.names[id])
}

// ## Reaching one piece

// A set of pieces that can come out, ending with the piece of `way`.
type Route { way: Way, pieces: BitSet, timber_count: Int, peg_count: Int }

fn is_better(a: Route, b: Route) -> Bool {
  (a.timber_count, a.peg_count, a.way) < (b.timber_count, b.peg_count, b.way)
}

// The pieces that have to come out for `target` to, including it. None of them could be left in.
// Returns none if the target can never come out.
pub fn Interlock.needed_for(self, target: Id) -> BitSet? {
  var needed = try @short_route(target)

  // Each piece's route was chosen by itself, so one may open a way that makes another's needless.
  for piece in needed.list().sorted_by(id => @pegs.has(id)) {
    var others = copy needed
    if not others.remove(piece) { continue }
    removable = @removable(others)
    if removable.has(target) { needed = removable }
  }

  needed
}

// Finding the very shortest route is NP-hard. This is Dijkstra's search, in which a way costs the
// union of its blockers' routes. It spares timbers before pegs.
fn Interlock.short_route(self, target: Id) -> BitSet? {
  var sweep = @sweep(), settled = Map<Id, BitSet>(), routes = Heap<Route>()
  loop {
    while sweep.opened.pop() is some(way) { routes.push(@route(way, settled), is_better) }

    route = try routes.pop(is_better)
    piece = piece_of(route.way)
    if piece == target { return route.pieces }
    if settled.has(piece) { continue }
    settled[piece] = route.pieces
    sweep.take_out(self, piece)
  }
}

fn Interlock.route(self, way: Way, settled: Map<Id, BitSet>) -> Route {
  var pieces = BitSet.of([piece_of(way)])
  for blocker in @blockers[way] { pieces.add_all(settled[blocker]) }

  peg_count = pieces.count_shared(@pegs)
  Route { way, pieces, timber_count: pieces.count() - peg_count, peg_count }
}

// For each direction that a piece might take, the blockers that can never come out themselves.
pub fn Interlock.lasting_blockers(self, piece: Id) -> List<(Direction, List<Name>)> {
  removable = @removable(BitSet().complement(@names.size))
  var found = List<(Direction, List<Name>)>()
  for direction in Direction.all {
    var lasting = @blockers[way_of(piece, direction)].filter(id => not removable.has(id))
    if lasting.has(piece) { continue }
    lasting.sort()
    lasting.dedup()
    found.push((direction, lasting.map(id => @names[id])))
  }

  found
}
