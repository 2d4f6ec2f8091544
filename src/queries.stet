// Answers the commands that only read a frame.
import ./frame { Frame }
import ./names { Name }
import ./protocol { Query }
import ./reply
import ./survey { Piece }

// Returns the reply.
pub fn run(frame: Frame, query: Query) -> Text {
  match query {
    :pieces => {
      lines = frame.survey.pieces.map((name, piece) => describe_piece(name, piece))
      reply.ok(lines.size.with_noun("piece", "pieces"), lines)
    }
  }
}

// This is the command that records the piece.
fn describe_piece(name: Name, piece: Piece) -> Text {
  (orientation, supports) = (piece.orientation.describe(), piece.supports.join(" "))
  match piece.kind {
    :timber => "TIMBER {name} {orientation} on {supports}"
    :peg => "PEG {name} {orientation} through {supports}"
  }
}
