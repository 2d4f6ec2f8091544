// What a carpenter records about a frame while it's whole.
import server/store
import ./direction { Orientation }
import ./names { Name }
import ./refusal { Refusal }

pub const max_pieces = 2_000
pub const max_supports = 16

// The foundation. It can be a support, but it isn't a piece, so it never comes out.
pub const ground: Name = "ground"

pub type Kind = timber | peg

// A timber needs every one of its supports. A peg's supports are the pieces that it goes through.
// It locks them, and is drawn out toward its head.
pub data Piece { kind: Kind, orientation: Orientation, supports: List<Name> }
  where not supports.is_empty()

pub type Survey { pub readonly pieces: Map<Name, Piece> = Map() }
  claim not @pieces.has(ground)

  // Nothing rests on itself, or on a piece that isn't recorded.
  claim every name, piece in @pieces {
    every support in piece.supports {
      support != name and (support == ground or @pieces.has(support))
    }
  }

pub Survey is store.Row, Equal

pub fn Survey.new() -> Survey { Survey {} }

pub fn Survey.piece(self, name: Name) -> read Piece {
  @pieces.get(name) else fail Refusal.no_such_piece(name)
}

fn Survey.check_known(self, name: Name) {
  if name != ground and not @pieces.has(name) { fail Refusal.no_such_piece(name) }
}

fn Survey.check_supports(self, name: Name, supports: [Name]) {
  if supports.size > max_supports { fail Refusal.full("supports of one piece", max_supports) }
  if supports.has(name) { fail Refusal.named_twice(name) }
  for at, support in supports {
    @check_known(support)
    if supports[..at].has(support) { fail Refusal.named_twice(support) }
  }
}

pub fn Survey.add(edit self, name: Name, piece: Piece) {
  if name == ground or @pieces.has(name) { fail Refusal.name_in_use(name) }
  if @pieces.size >= max_pieces { fail Refusal.full("pieces in a frame", max_pieces) }
  @check_supports(name, piece.supports)
  @pieces[name] = piece
}
