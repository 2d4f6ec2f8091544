// Answers the commands that only read a frame.
import ./direction { Direction }
import ./frame { Frame }
import ./names { Name }
import ./planner { Plan }
import ./protocol { Query }
import ./refusal { Obstacle, Refusal }
import ./reply { Reply }
import ./survey { Piece }

pub fn run(frame: Frame, query: Query) -> Reply {
  match query {
    :pieces => {
      lines = frame.survey.pieces.map((name, piece) => describe_piece(name, piece))
      reply.ok(lines.size.with_noun("piece", "pieces"), lines)
    }
    :show(name) => show(frame, name)
    :status => status(frame)
    :why(name) => why(frame, name)
    :plan(may_jack) => plan(frame, may_jack)
    :guide => guide(frame)
    :repairs => {
      lines = frame.repairs.map(
        it => "{it.label} was fitted as {it.piece}; the old piece is at {it.old_piece_at}"
      )
      reply.ok(lines.size.with_noun("repair", "repairs"), lines)
    }
  }
}

fn status(frame: Frame) -> Reply {
  var lines = List<Text>()
  if frame.damaged is some(name) { lines.push("{name} is the damaged piece") }
  for name, _ in frame.out { lines.push(whereabouts(frame, name)) }
  for prop in frame.props { lines.push("{prop.under} is propped for {prop.instead_of}") }
  for name in frame.raised_in_order() { lines.push(whereabouts(frame, name)) }
  for jack in frame.jacks() { lines.push("{jack.under} is jacked for {jack.instead_of}") }

  props = frame.props.size.with_noun("prop", "props")
  reply.ok(
    "{frame.mode.name} mode, {frame.out.size} of {frame.survey.pieces.size} out, {props}",
    lines,
  )
}

fn whereabouts(frame: Frame, name: Name) -> Text {
  if frame.raised.has(name) { return "{name} is raised" }
  removal = frame.out.get(name) else return "{name} is in place"
  new = removal.replacement else return "{name} is out, at {removal.place}"
  "{name} is out, at {removal.place}; its replacement {new.label} is at {new.place}"
}

fn show(frame: Frame, name: Name) -> Reply {
  var lines: List<Text> = [describe_piece(name, frame.survey.piece(name))]
  for joint in frame.survey.joints {
    partner = joint.partner_of(name) else continue
    lines.push("JOINT {name} {partner} {joint.ways_for(name).map(way => way.name).join(" ")}")
  }

  for other in frame.survey.dependents(name) {
    lines.push(match frame.survey.piece(other).kind {
      :timber => "carries {other}"
      :peg => "pegged by {other}"
    })
  }

  reply.ok(whereabouts(frame, name), lines)
}

fn plan(frame: Frame, may_jack: Bool) -> Reply {
  Plan { steps, outcome } = planner.dismantling(frame, may_jack)
  prop_count = steps.count(step => step is :prop(_))
  removal_count = steps.count(step => step is :remove(_, _))
  peg_count =
    steps.count(step => step is :remove(name, _) and frame.survey.pieces[name].kind is :peg)
  timbers = (removal_count - peg_count).with_noun("timber", "timbers")
  pegs = peg_count.with_noun("peg", "pegs")
  props = prop_count.with_noun("prop", "props")
  if not steps.any(step => step is :jack(_)) {
    return reply.ok(
      "remove {timbers} and {pegs}, and set {props}",
      steps.flat_map(step => step.commands()),
    )
  }

  comments: List<Text> = outcome.jacks().map(jack => "# jack {jack.under} for {jack.instead_of}")
  lines = steps.flat_map(step => if step is :jack(_) {
    comments + step.commands()
  } else {
    step.commands()
  })

  raised = outcome.raised.size.with_noun("piece", "pieces")
  jacks = comments.size.with_noun("jack", "jacks")
  reply.ok("remove {timbers} and {pegs}, set {props}, and raise {raised} on {jacks}", lines)
}

fn guide(frame: Frame) -> Reply {
  var lines = List<Text>()
  for step in planner.reassembly(frame) {
    if step is :put_back(name, _, _) {
      removal = frame.out[name]
      lines.push(match removal.replacement {
        some(new) => "# fetch {new.label} from {new.place}"
        none => "# fetch {name} from {removal.place}"
      })
    }

    lines.append(step.commands())
  }

  reply.ok("return {frame.out.size.with_noun("piece", "pieces")}", lines)
}

// Explains every way of taking a piece out, or of putting it back if it's out.
fn why(frame: Frame, name: Name) -> Reply {
  frame.check_not_set_aside(name) catch refusal {
    return reply.ok("{name} can't move", ["any way: {reply.refused(refusal).summary}"])
  }

  is_out = frame.out.has(name)
  every_way = if is_out {
    frame.support_obstacles(name) + frame.unexcused_shut_out(name, frame.shut_out_by(name))
  } else {
    frame.dependent_obstacles(name)
  }

  var lines = explain_each("any way", name, every_way), free_ways = List<Direction>()
  for way in Direction.all {
    obstacles = if is_out {
      frame.unexcused_entry(name, way, frame.entry_obstacles(name, way))
    } else {
      frame.slide_obstacles(name, way)
    }

    if obstacles.is_empty() {
      free_ways.push(way)
      lines.push("{way.name}: its joints allow it")
    }

    lines.append(explain_each(way.name, name, obstacles))
  }

  if free_ways.is_empty() or not every_way.is_empty() {
    return reply.ok("{name} can't move", lines)
  }

  move = if is_out { "return" } else { "come out" }
  reply.ok("{name} can {move} going {direction.either(free_ways)}", lines)
}

fn explain_each(label: Str, name: Name, obstacles: [Obstacle]) -> List<Text> {
  obstacles.map(obstacle => "{label}: {reply.explain(name, obstacle)}")
}

// This is the command that records the piece.
fn describe_piece(name: Name, piece: Piece) -> Text {
  (orientation, supports) = (piece.orientation.describe(), piece.supports.join(" "))
  match piece.kind {
    :timber => "TIMBER {name} {orientation} on {supports}"
    :peg => "PEG {name} {orientation} through {supports}"
  }
}
