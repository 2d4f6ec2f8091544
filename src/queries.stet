// Answers the commands that only read a frame.
import ./direction { Direction }
import ./frame { Frame }
import ./names { Name }
import ./protocol { Query }
import ./reply
import ./survey { Piece }

// Returns the reply.
pub fn run(frame: Frame, query: Query) -> Text {
  match query {
    :pieces => {
      lines = frame.survey.pieces.map((name, piece) => describe_piece(name, piece))
      reply.ok(lines.size.with_noun("piece", "pieces"), lines)
    }
    :show(name) => show(frame, name)
    :status => status(frame)
  }
}

fn status(frame: Frame) -> Text {
  stored = frame.out.map((name, _) => whereabouts(frame, name))
  props = frame.props.map(prop => "{prop.under} is propped for {prop.instead_of}")
  counts =
    "{stored.size} of {frame.survey.pieces.size} out, {props.size.with_noun("prop", "props")}"
  reply.ok("{frame.mode.name} mode, {counts}", stored + props)
}

fn whereabouts(frame: Frame, name: Name) -> Text {
  removal = frame.out.get(name) else return "{name} is in place"
  "{name} is out, at {removal.place}"
}

fn show(frame: Frame, name: Name) -> Text {
  var lines: List<Text> = [describe_piece(name, frame.survey.piece(name))]
  for joint in frame.survey.joints {
    partner = joint.partner_of(name) else continue
    slides = Direction.all.filter(way => joint.lets_slide(name, way))
    lines.push("JOINT {name} {partner} {slides.map(way => way.name).join(" ")}")
  }

  for other in frame.survey.dependents(name) {
    lines.push(match frame.survey.piece(other).kind {
      :timber => "carries {other}"
      :peg => "pegged by {other}"
    })
  }

  reply.ok(whereabouts(frame, name), lines)
}

// This is the command that records the piece.
fn describe_piece(name: Name, piece: Piece) -> Text {
  (orientation, supports) = (piece.orientation.describe(), piece.supports.join(" "))
  match piece.kind {
    :timber => "TIMBER {name} {orientation} on {supports}"
    :peg => "PEG {name} {orientation} through {supports}"
  }
}
