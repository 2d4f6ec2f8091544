// Makes random frames, each with its model, and random steps to try in both.
import random
import /src/direction { Direction }
import /src/frame { Frame, Prop, Removal }
import /src/names { Name }
import /src/helpers { send, send_all }
import ./model { earth, label, Model, piece_count, ways }

// In a frame that `is_upright`, many joints only slide up and down.
pub fn random_frame(edit rng: random.Rng, is_upright: Bool = false) -> (Frame, Model) {
  var frame = Frame(), model = Model {}
  for piece in 0..piece_count {
    head = rng.below(6)
    model.orientations.push(orientation_for(head))
    send_all(edit frame, ["TIMBER {label(piece)} {orientation_for(head)} on ground"])
    if rng.below(5) == 0 { model.peg_heads[piece] = head }
  }

  for piece in 0..piece_count {
    others = List.filled_by(piece_count, other => other).filter(other => other != piece)
    record_piece(edit frame, edit model, piece, others.filter(_ => rng.below(4) == 0))

    for other in piece + 1..=earth {
      if is_upright {
        if not model.bearings.has((piece, other)) and rng.below(3) == 0 {
          add_joint(edit frame, edit model, piece, other, 1 + rng.below(7))
        }

        continue
      }

      if rng.below(5) < 3 {
        add_joint(edit frame, edit model, piece, other, 1 + rng.below(63))
      }

      // Two pieces may meet in a second place, and either may be named first.
      if rng.below(8) == 0 {
        (first, second) = if rng.below(2) == 0 { (piece, other) } else { (other, piece) }
        add_joint(edit frame, edit model, first, second, 1 + rng.below(63))
      }
    }
  }

  (frame, model)
}

// One in three has pieces that rest on each other in any way, and the others are halls.
pub fn random_frame_or_hall(edit rng: random.Rng, seed: Int) -> (Frame, Model) {
  if seed % 3 == 0 { random_frame(edit rng) } else { random_hall(edit rng) }
}

// Each piece stands on earlier ones, and mostly lifts off them, so jacks are often of use.
fn random_hall(edit rng: random.Rng) -> (Frame, Model) {
  var frame = Frame(), model = Model {}
  for piece in 0..piece_count {
    head = rng.below(6)
    model.orientations.push(orientation_for(head))
    if piece > 1 and rng.below(4) == 0 { model.peg_heads[piece] = head }

    earlier = List.filled_by(piece, other => other)
    record_piece(edit frame, edit model, piece, earlier.filter(_ => rng.below(2) == 0))

    for other in earlier + [earth] {
      rests_on_it = not model.peg_heads.has(piece) and model.bearings.has((piece, other))
      if rests_on_it and rng.below(6) != 0 {
        add_joint(edit frame, edit model, piece, other, 1 | (1 << rng.below(6)))
      } else if rng.below(5) == 0 {
        add_joint(edit frame, edit model, piece, other, 1 + rng.below(63))
      }
    }
  }

  (frame, model)
}

// A repair as an older version left it. That version let any piece go through what it rests on or
// carries.
pub fn older_repair(edit rng: random.Rng) -> (Frame, Model) {
  var (whole, model) = random_frame(edit rng, is_upright: rng.below(4) != 0)
  model.excused = Set.of(List.filled_by(piece_count, piece => piece))
  for _ in 0..150 {
    if model.after(random_step(model, edit rng)) is some(next) { model = next }
  }

  var out = Map<Name, Removal>()
  for (piece, way) in model.paths {
    out[label(piece)] = Removal { direction: Direction.all[way], place: "yard" }
  }

  props = Set.of(model.props.map(it => Prop { under: label(it.0), instead_of: label(it.1) }))
  frame = Frame.restore(whole.survey, :work, none, out, props, []) else panic("it stands")
  (frame, model)
}

fn orientation_for(head: Int) -> Text { "head {ways[head]} mark {ways[(head + 2) % 6]}" }

// Records the piece in both, or amends it if the frame has it already. With no `others` to support
// it, it stands on the ground.
fn record_piece(edit frame: Frame, edit model: Model, piece: Int, others: [Int]) {
  supports: List<Int> = if others.is_empty() { [earth] } else { others }
  for support in supports { model.bearings.add((piece, support)) }

  (kind, link) = if model.peg_heads.has(piece) { ("PEG", "through") } else { ("TIMBER", "on") }
  names = supports.map(support => label(support)).join(" ")
  line = "{kind} {label(piece)} {model.orientations[piece]} {link} {names}"
  send_all(edit frame, [if frame.survey.pieces.has(label(piece)) { "AMEND " + line } else { line }])
}

fn add_joint(edit frame: Frame, edit model: Model, piece: Int, other: Int, way_bits: Int) {
  (line, answer, after) = model.joining(piece, other, way_bits)
  expect is_answer(send(edit frame, line), answer)
  model = after
}

// Of an error, just the code has to match.
pub fn is_answer(sent: Str, expected: Str) -> Bool {
  if expected.starts_with("ERR") { sent.starts_with(expected) } else { sent == expected }
}

pub fn random_step(model: Model, edit rng: random.Rng, has_jacks: Bool = false) -> Text {
  if has_jacks and rng.below(10) == 0 {
    return if rng.below(2) == 0 { "LOWER" } else { "JACK {label(rng.below(piece_count))}" }
  }

  (piece, way) = (rng.below(piece_count), rng.below(6))
  bearing = model.bearings.key_at(rng.below(model.bearings.size))
  prop = "{label(bearing.0)} for {label(bearing.1)}"
  match rng.below(10) {
    0..=4 => "REMOVE {label(piece)} {ways[way]} to yard"
    5 | 6 => "RETURN {label(piece)} {ways[way ^ 1]} {model.orientations[piece]}"
    7 | 8 => "PROP {prop}"
    else => "UNPROP {prop}"
  }
}

pub fn random_correction(model: Model, edit rng: random.Rng) -> (Text, Text, Model) {
  (piece, other) = (rng.below(earth + 1), rng.below(earth + 1))
  match rng.below(5) {
    0 | 1 => model.unjoining(piece, other)
    2 => model.joining(piece, other, 1 + rng.below(63))
    3 => model.joining(piece, other, 1 + rng.below(62), is_except: true)
    else => model.joining(piece, other, 1 + rng.below(7))
  }
}
