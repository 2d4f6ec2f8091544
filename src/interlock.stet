// Which pieces stand in each other's way, indexed for searching.
//
// Taking a piece out never blocks another. So if a set of pieces can come out in some order, then
// taking any free one of them at each step finds such an order, and nothing here backtracks.
// Support plays no part, since a prop can always stand in for it.
import bitset { BitSet }
import ./direction { Direction }
import ./names { Name }
import ./survey { ground, Survey }

// A piece's position in the survey. The ground comes after the last piece.
pub type Id = Size

// One piece going in one direction, numbered by `way_of`.
type Way = Size

fn way_of(piece: Id, direction: Direction) -> Way { piece * Direction.all.size + Int(direction) }
fn piece_of(way: Way) -> Id { way / Direction.all.size }

pub type Interlock {
  pub readonly names: List<Name>,
  ids: Map<Name, Id>,
  pegs: BitSet,
  blockers: List<List<Id>>,       // For each way, what has to be gone first.
  blocked_ways: List<List<Way>>,  // The same links, from each blocker.
}

// The pieces that are `gone` block nothing, and mustn't be asked about.
pub fn Interlock.new(survey: Survey, gone: Set<Name>) -> Interlock {
  names = survey.pieces.keys() + [ground]
  var interlock = Interlock {
    names,
    ids: Map.of_pairs(List.filled_by(names.size, id => (names[id], Id(id)))),
    pegs: BitSet(),
    blockers: List.filled(survey.pieces.size * Direction.all.size, List<Id>()),
    blocked_ways: List.filled(names.size, List<Way>()),
  }

  for joint in survey.joints {
    if gone.has(joint.first) or gone.has(joint.second) { continue }
    interlock.block(joint.first, joint.second, way => not joint.lets_slide(joint.first, way))
    interlock.block(joint.second, joint.first, way => not joint.lets_slide(joint.second, way))
  }

  for name, piece in survey.pieces {
    if piece.kind is not :peg or gone.has(name) { continue }
    interlock.pegs.add(interlock.id(name))
    for held in piece.supports { interlock.block(held, name, _ => true) }

    // A way that waits for its own piece never opens.
    interlock.block(name, name, direction => direction != piece.orientation.head)
  }

  interlock
}

fn Interlock.block(edit self, name: Name, blocker_name: Name, is_blocked: fn(Direction) -> Bool) {
  if name == ground { return }
  (piece, blocker) = (@id(name), @id(blocker_name))
  for direction in Direction.all {
    if not is_blocked(direction) { continue }
    @blockers[way_of(piece, direction)].push(blocker)
    @blocked_ways[blocker].push(way_of(piece, direction))
  }
}

pub fn Interlock.id(self, name: Name) -> Id {
  @ids.get(name) else panic("the name is in the survey")
}

// ## Taking pieces out, in thought

// How many blockers each way has left.
pub type Sweep { waiting: List<Int> }

pub fn Interlock.sweep(self) -> Sweep { Sweep { waiting: @blockers.map(ids => Int(ids.size)) } }

pub fn Sweep.is_open(self, piece: Id, direction: Direction) -> Bool {
  @waiting[way_of(piece, direction)] == 0
}

fn Sweep.open_ways(self) -> List<Way> {
  var ways = List<Way>()
  for way, count in @waiting {
    if count == 0 { ways.push(way) }
  }

  ways
}

// Calls `on_open` with each way that this opens.
pub fn Sweep.take_out(edit self, interlock: Interlock, piece: Id, on_open: fn(Size)) {
  for way in interlock.blocked_ways[piece] {
    @waiting[way] -= 1
    if @waiting[way] == 0 { on_open(way) }
  }
}

// The pieces that can come out if only those in `allowed` may be moved.
pub fn Interlock.removable(self, allowed: BitSet) -> BitSet {
  var sweep = @sweep(), removed = BitSet()
  var open = sweep.open_ways()
  while open.pop() is some(way) {
    piece = piece_of(way)
    if allowed.has(piece) and removed.add(piece) {
      sweep.take_out(self, piece, opened => open.push(opened))
    }
  }

  removed
}

// ## Reaching one piece

// A set of pieces that can come out, ending with the piece of `way`.
type Route { way: Way, pieces: BitSet, timber_count: Int, peg_count: Int }

fn is_better(a: Route, b: Route) -> Bool {
  (a.timber_count, a.peg_count, a.way) < (b.timber_count, b.peg_count, b.way)
}

// The pieces that have to come out for `target` to, including it. None of them could be left in.
// Returns none if the target can never come out.
pub fn Interlock.needed_for(self, target: Id) -> BitSet? {
  var needed = try @short_route(target)

  // Each piece's route was chosen by itself, so one may open a way that makes another's needless.
  for piece in needed.list().sorted_by(id => @pegs.has(id)) {
    var others = copy needed
    if not others.remove(piece) { continue }
    removable = @removable(others)
    if removable.has(target) { needed = removable }
  }

  needed
}

// Finding the very shortest route is NP-hard. This is Dijkstra's search, in which a way costs the
// union of its blockers' routes. It spares timbers before pegs.
fn Interlock.short_route(self, target: Id) -> BitSet? {
  var sweep = @sweep(), settled = Map<Id, BitSet>(), routes = Heap<Route>()
  for way in sweep.open_ways() { routes.push(@route(way, settled), is_better) }

  while routes.pop(is_better) is some(route) {
    piece = piece_of(route.way)
    if piece == target { return route.pieces }
    if settled.has(piece) { continue }
    settled[piece] = route.pieces
    sweep.take_out(self, piece, way => routes.push(@route(way, settled), is_better))
  }

  none
}

fn Interlock.route(self, way: Way, settled: Map<Id, BitSet>) -> Route {
  var pieces = BitSet.of([piece_of(way)])
  for blocker in @blockers[way] { pieces.add_all(settled[blocker]) }

  peg_count = pieces.count_shared(@pegs)
  Route { way, pieces, timber_count: pieces.count() - peg_count, peg_count }
}

// For each direction that a piece might take, the blockers that can never come out themselves.
pub fn Interlock.lasting_blockers(self, piece: Id) -> List<(Direction, List<Name>)> {
  removable = @removable(BitSet().complement(@names.size))
  var found = List<(Direction, List<Name>)>()
  for direction in Direction.all {
    var lasting = @blockers[way_of(piece, direction)].filter(id => not removable.has(id))
    if lasting.has(piece) { continue }
    lasting.sort()
    lasting.dedup()
    found.push((direction, lasting.map(id => @names[id])))
  }

  found
}
