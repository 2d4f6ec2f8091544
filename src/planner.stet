// Proposes steps. Each one is tried on a copy of the frame, by the rules that real steps follow, so
// a mistake here can't reach a carpenter as advice.
import ./direction { Direction, opposite, Orientation }
import ./frame { Frame, Prop, Removal }
import ./interlock { Id, Interlock, stuck_among }
import ./names { Name }
import ./refusal { Obstacle, Refusal }

pub type Step =
  | prop(Prop)
  | unprop(Prop)
  | remove(name: Name, direction: Direction)
  | put_back(name: Name, direction: Direction, orientation: Orientation)
  | finish

// Where a piece has a choice, lifting it is safest and dropping it is the last resort.
const preferred_directions: List<Direction> = [:up, :north, :south, :east, :west, :down]

// The steps that take the damaged piece out, from the frame as it stands.
pub fn dismantling(frame: Frame) -> List<Step> {
  damaged = frame.damaged else fail Refusal.nothing_damaged
  if frame.out.has(damaged) { fail Refusal.already_out(damaged) }
  interlock = Interlock(frame.survey, gone: Set.of(frame.out.keys()))
  target = interlock.id(damaged)
  needed = interlock.needed_for(target)
    else fail Refusal.locked_in(damaged, interlock.lasting_blockers(target))

  var trial = Trial { frame }
  trial.frame.begin_work()
  for (name, direction) in removal_order(frame, interlock, needed.list()) {
    for obstacle in trial.frame.dependent_obstacles(name) {
      if obstacle is :carries(timber) { trial.add(:prop(Prop { under: timber, instead_of: name })) }
    }

    trial.add(:remove(name, direction))
  }

  trial.steps
}

// The steps that make the frame whole again, from the frame as it stands.
pub fn reassembly(frame: Frame) -> List<Step> {
  var trial = Trial { frame }
  trial.frame.begin_reassembly()
  for prop in frame.props {
    if not frame.out.has(prop.instead_of) { trial.add(:unprop(prop)) }
  }

  interlock = Interlock(frame.survey, gone: Set())
  pieces = frame.out.keys().map(name => interlock.id(name))
  for (name, direction) in removal_order(frame, interlock, pieces).reversed() {
    for obstacle in trial.frame.support_obstacles(name) {
      if obstacle is :rests_on(support) {
        trial.add(:prop(Prop { under: name, instead_of: support }))
      }
    }

    trial.add(:put_back(name, opposite(direction), frame.survey.pieces[name].orientation))
    for under in frame.survey.dependents(name) {
      prop = Prop { under, instead_of: name }
      if trial.frame.props.has(prop) { trial.add(:unprop(prop)) }
    }
  }

  trial.add(:finish)
  trial.steps
}

// The pieces that could never go back if this one did. Pieces can go back exactly if they could
// come out of the whole frame, since that's the same moves in reverse.
pub fn shut_out_by(frame: Frame, name: Name) -> List<Obstacle> {
  others = frame.out.keys().filter(other => other != name)
  stuck_among(frame.survey, others).map(other => Obstacle.shuts_out(other))
}

// Orders pieces that are known to be able to come out together. At each turn it takes the free
// piece that leaves the fewest of the others needing a new prop, and the earliest of those.
fn removal_order(frame: Frame, interlock: Interlock, pieces: [Id]) -> List<(Name, Direction)> {
  var loads = List.filled(interlock.names.size, 0)
  for piece in pieces {
    for support in unpropped_supports(frame, interlock, piece) { loads[support] += 1 }
  }

  var sweep = interlock.sweep(), left = copy pieces, order = List<(Name, Direction)>()
  while not left.is_empty() {
    free = left.filter(id => Direction.all.any(way => sweep.is_open(id, way)))
    piece: Id = free.min_by(id => loads[id]) else panic("the pieces can come out together")
    name = interlock.names[piece]
    direction = directions_to_try(frame, name).first_where(way => sweep.is_open(piece, way))
      else panic("the piece is free")
    order.push((name, direction))

    left.retain(id => id != piece)
    sweep.take_out(interlock, piece)
    for support in unpropped_supports(frame, interlock, piece) { loads[support] -= 1 }
  }

  order
}

// A piece that's out goes back the way that it came, if that's open.
fn directions_to_try(frame: Frame, name: Name) -> List<Direction> {
  removal = frame.out.get(name) else return preferred_directions
  [removal.direction] + preferred_directions
}

fn unpropped_supports(frame: Frame, interlock: Interlock, piece: Id) -> List<Id> {
  under = interlock.names[piece]
  frame.survey.pieces[under].supports
    .filter(support => not frame.props.has(Prop { under, instead_of: support }))
    .map(support => interlock.id(support))
}

// The steps so far, and the frame as they'd leave it.
type Trial { frame: Frame, steps: List<Step> = [] }

fn Trial.add(edit self, take step: Step) {
  apply(edit @frame, step) catch _ { panic("the rules refused a planned step") }
  @steps.push(step)
}

fn apply(edit frame: Frame, step: Step) {
  match step {
    :prop(prop) => frame.set_prop(prop)
    :unprop(prop) => frame.strike_prop(prop)
    :remove(name, direction) => frame.remove(name, Removal { direction, place: "planned" })
    :put_back(name, direction, orientation) => frame.put_back(name, direction, orientation)
    :finish => frame.finish()
  }
}

// The command that takes the step. A real REMOVE also has to say where the piece goes.
pub fn Step.command(self) -> Text {
  match self {
    :prop(prop) => "PROP {prop.under} for {prop.instead_of}"
    :unprop(prop) => "UNPROP {prop.under} for {prop.instead_of}"
    :remove(name, direction) => "REMOVE {name} {direction.name}"
    :put_back(name, direction, orientation) =>
      "RETURN {name} {direction.name} {orientation.describe()}"
    :finish => "FINISH"
  }
}
