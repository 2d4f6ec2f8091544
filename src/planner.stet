// Proposes steps. Each one is tried on a copy of the frame, by the rules that real steps follow, so
// a mistake here can't reach a carpenter as advice.
import ./blocking { all_excused, can_come_apart, is_dismantling, Rules }
import ./direction { Direction, opposite, Orientation }
import ./frame {
  excuses_keep_a_way_back, Frame, is_due, leaves_way_with_excuses, names_set_aside,
  order_leaves_a_way_back, leaves_some_way_back, Prop,
}
import ./interlock { Id, Interlock, open_is_free, Sweep }
import ./jacking
import ./lifting
import ./names { Name }
import ./refusal { Refusal }

pub type Step =
  | work
  | reassemble
  | prop(Prop)
  | unprop(Prop)
  | remove(name: Name, direction: Direction)
  | put_back(name: Name, direction: Direction, orientation: Orientation)
  | jack(List<Name>)  // One JACK for each, in turn.
  | lower
  | finish

// Where a piece has a choice, lifting it is safest and dropping it is the last resort.
const preferred_directions: List<Direction> = [:up, :north, :south, :east, :west, :down]

// Some steps, and the frame as they'd leave it.
pub data Plan { steps: List<Step>, outcome: Frame }

// The steps that take the damaged piece out, from the frame as it stands. Even if it `may_jack`, it
// adds nothing to work that's raised already.
pub fn dismantling(frame: Frame, may_jack: Bool) -> Plan {
  damaged = frame.damaged else fail Refusal.nothing_damaged
  if frame.out.has(damaged) { fail Refusal.already_out(damaged) }
  frame.check_not_set_aside(damaged)
  interlock = as_it_stands(frame)
  target = interlock.id(damaged)
  needed = interlock.needed_for(target)

  var trial = Trial { frame }
  if frame.mode is not :work { trial.add(:work) }
  if may_jack
      and frame.raised.is_empty()
      and jacking.stages(frame, interlock, target, needed) is some(stages) {
    trial.remove_all(interlock, stages.before)
    trial.add(:jack(stages.jacked.map(id => interlock.names[id])))
    trial.remove_all(as_it_stands(trial.frame), stages.after)
  } else {
    pieces = needed else fail Refusal.locked_in(damaged, interlock.lasting_blockers(target))
    trial.remove_all(interlock, pieces.list())
  }

  Plan { steps: trial.steps, outcome: trial.frame }
}

// The pieces that are away block nothing.
fn as_it_stands(frame: Frame) -> Interlock {
  Interlock(frame.survey, absent: frame.out.keys() + frame.raised.keys())
}

// Takes out pieces that are known to be able to come out together, with the props that they need.
fn Trial.remove_all(edit self, interlock: Interlock, pieces: [Id]) {
  for (name, direction) in removal_order(@frame, interlock, pieces) {
    for obstacle in @frame.dependent_obstacles(name) {
      if obstacle is :unpropped_load(timber) {
        @add(:prop(Prop { under: timber, instead_of: name }))
      }
    }

    @add(:remove(name, direction))
  }
}

// The steps that make the frame whole again, from the frame as it stands.
pub fn reassembly(frame: Frame) -> List<Step> {
  claim if frame.mode is :survey { fails } else { succeeds and result.last() == :finish }

  if frame.mode is :survey { fail Refusal.wrong_mode(frame.mode, :work) }
  var trial = Trial { frame }
  if frame.mode is not :reassembly { trial.add(:reassemble) }
  trial.put_back_all_due()
  if not frame.raised.is_empty() {
    trial.add(:lower)
    trial.put_back_all_due()
  }

  trial.add(:finish)
  trial.steps
}

// Does all that can be done without lowering anything.
fn Trial.put_back_all_due(edit self) {
  claim succeeds

  // No return shuts another piece out.
  claim before Frame.put_back_in_turn(so_far, name, _, _) {
    leaves_way_with_excuses(so_far, name, (old @frame).excused())
  }

  frame = copy @frame
  for prop in frame.props {
    invariant @has_same_pieces_out(frame)

    if not frame.out.has(prop.instead_of) and not frame.raised.has(prop.under) {
      @add(:unprop(prop))
    }
  }

  excused = frame.excused()  // There are none, unless it's an older repair.
  interlock = Interlock(frame.survey, absent: frame.set_aside(), excused)
  pieces = frame.due_back().map(name => interlock.id(name))
  order = removal_order(frame, interlock, pieces)
  spec names = order.map(move => move.0)
  prove every name: Name { is_due(frame, name) == names.has(name) }
  for at, (name, direction) in reverse order {
    // The pieces that are still due are the start of the order, so they can always follow.
    invariant every other: Name { is_due(@frame, other) == names[..at].has(other) }
    invariant has_same_setting(@frame, frame)

    prove names[at] == name and not names[..at].has(name)
    prove is_due(frame, name)
    prove frame.survey.pieces.has(name)

    proof order_leaves_a_way_back(@frame, excused, name, names[..at])
    proof excuses_keep_a_way_back(@frame, excused, name)
    @put_back(name, opposite(direction))
  }
}

// Sets the props that the piece needs, returns it, and strikes the props that stood in for it,
// except under raised work.
fn Trial.put_back(edit self, name: Name, direction: Direction) {
  proved require leaves_some_way_back(@frame, name)
  claim succeeds == (old @frame).survey.pieces.has(name)
  claim has_same_setting(@frame, old @frame)
  claim every other: Name {
    @frame.out.has(other) == (other != name and (old @frame).out.has(other))
  }

  for obstacle in @frame.support_obstacles(name) {
    invariant @has_same_pieces_out(old @frame)

    if obstacle is :missing_support(support) {
      @add(:prop(Prop { under: name, instead_of: support }))
    }
  }

  @add(:put_back(name, direction, @frame.survey.pieces[name].orientation))
  for under in @frame.survey.dependents(name) {
    prop = Prop { under, instead_of: name }
    if @frame.props.has(prop) and not @frame.raised.has(under) { @add(:unprop(prop)) }
  }
}

// Orders pieces that are known to be able to come out together. At each turn it takes the free
// piece of least `cost`, and the earliest of those.
fn removal_order(frame: Frame, interlock: Interlock, pieces: [Id]) -> List<(Name, Direction)> {
  claim every rules: Rules {
    if interlock.describes(rules) { is_dismantling(rules, result.map(move => move.0)) }
  }

  claim every name: Name {
    result.map(move => move.0).has(name) == any id in pieces { interlock.names.get(id) == name }
  }

  var loads = List.filled(interlock.names.size, 0)
  for piece in pieces {
    for support in unpropped_supports(frame, interlock, piece) { loads[support] += 1 }
  }

  var sweep = interlock.sweep(), left = copy pieces, order = List<(Name, Direction)>()
  while not left.is_empty() {
    invariant sweep.follows(interlock) and sweep.taken_out == order.map(move => move.0)
    invariant every id in left { pieces.has(id) }
    invariant every id, name in interlock.names {
      sweep.taken_out.has(name) == (pieces.has(id) and not left.has(id))
    }

    invariant every name in sweep.taken_out { interlock.names.has(name) }
    invariant every rules: Rules {
      if interlock.describes(rules) { is_dismantling(rules, sweep.taken_out) }
    }

    free = left.filter(id => sweep.has_open_way(id))
    piece: Id = free.min_by(
      id => cost(sweep, id, frame.out.get(interlock.names[id])?.direction, loads[id])
    ) else panic("the pieces can come out together")
    name = interlock.names[piece]
    direction = choose_direction(sweep, piece, frame.out.get(name)?.direction)
    prove every rules: Rules {
      if interlock.describes(rules) { is_dismantling(rules, sweep.taken_out + [name]) }
    } by {
      open_is_free(sweep, interlock, rules, piece, direction)
      blocking.one_more(rules, sweep.taken_out, name, direction)
    }

    order.push((name, direction))

    left.retain(id => id != piece)
    sweep.take_out(interlock, piece)
    for support in unpropped_supports(frame, interlock, piece) { loads[support] -= 1 }
  }

  order
}

// `taken` is the way that the piece came out, if it's out. That path is known to be clear, so
// keeping to it comes before saving props. A piece that's in place costs its `load`, which is how
// many of the others would need a new prop if it went first.
fn cost(sweep: Sweep, piece: Id, taken: Direction?, load: Int) -> Int {
  way = taken else return load
  if sweep.is_open(piece, way) { 0 } else { 1 }
}

// `taken` is the way that the piece came out, if it's out.
fn choose_direction(sweep: Sweep, piece: Id, taken: Direction?) -> Direction {
  claim sweep.is_open(piece, result)

  // A piece retraces its path if it can. Otherwise it's lifted if it can be, and is lowered only if
  // no other way is open.
  claim if taken is some(way) and sweep.is_open(piece, way) {
    result == way
  } else {
    (result is :up) == sweep.is_open(piece, :up) and every way: Direction {
      result is not :down or way is :down or not sweep.is_open(piece, way)
    }
  }

  if taken is some(way) and sweep.is_open(piece, way) { return way }
  preferred_directions.first_where(way => sweep.is_open(piece, way)) else panic("the piece is free")
}

fn unpropped_supports(frame: Frame, interlock: Interlock, piece: Id) -> List<Id> {
  under = interlock.names[piece]
  frame.survey.pieces[under].supports
    .filter(support => not frame.props.has(Prop { under, instead_of: support }))
    .map(support => interlock.id(support))
}

// The steps so far, and the frame as they'd leave it.
type Trial { frame: Frame, steps: List<Step> = [] }

fn Trial.add(edit self, take step: Step) {
  proved require if step is :put_back(name, _, _) { leaves_some_way_back(@frame, name) }
  claim if old step is :reassemble | :prop(_) | :unprop(_) { @has_same_pieces_out(old @frame) }
  claim if old step is :put_back(name, _, _) {
    has_same_setting(@frame, old @frame) and every other: Name {
      @frame.out.has(other) == (other != name and (old @frame).out.has(other))
    }
  }

  apply(edit @frame, step) catch _ { panic("the rules refused a planned step") }
  @steps.push(step)
}

spec fn Trial.has_same_pieces_out(self, frame: Frame) -> Bool {
  has_same_setting(@frame, frame) and identical(@frame.out, frame.out)
}

spec fn has_same_setting(a: Frame, b: Frame) -> Bool {
  identical(a.survey, b.survey)
    and identical(a.raised, b.raised)
    and identical(a.out_before_jack, b.out_before_jack)
}

fn apply(edit frame: Frame, step: Step) {
  proved require if step is :put_back(name, _, _) { leaves_some_way_back(frame, name) }

  match step {
    :work => frame.begin_work()
    :reassemble => frame.begin_reassembly()
    :prop(prop) => frame.set_prop(prop)
    :unprop(prop) => frame.strike_prop(prop)
    :remove(name, direction) => frame.remove(name, direction, "planned")
    :put_back(name, direction, orientation) => frame.put_back_in_turn(name, direction, orientation)
    :jack(names) => {
      index = lifting.index_of(frame.survey)
      for name in names { frame.jack(name, index) }
    }
    :lower => frame.lower()
    :finish => frame.finish()
  }
}

// The commands that take the step. A real REMOVE also has to say where the piece goes.
pub fn Step.commands(self) -> List<Text> {
  match self {
    :work => ["WORK"]
    :reassemble => ["REASSEMBLE"]
    :prop(prop) => ["PROP {prop.under} for {prop.instead_of}"]
    :unprop(prop) => ["UNPROP {prop.under} for {prop.instead_of}"]
    :remove(name, direction) => ["REMOVE {name} {direction.name}"]
    :put_back(name, direction, orientation) => [
      "RETURN {name} {direction.name} {orientation.describe()}",
    ]
    :jack(names) => names.map(name => "JACK {name}")
    :lower => ["LOWER"]
    :finish => ["FINISH"]
  }
}
