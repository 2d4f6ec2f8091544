// What it means for pieces to stand in each other's way, and to be able to come apart. This is all
// for claims, and none of it runs.
import ./direction { Direction, opposite }
import ./names { Name }
import ./survey { is_between, Joint, Piece, Survey }

// `piece` can't go in `direction` while `blocker` is in place.
pub data Block { piece: Name, direction: Direction, blocker: Name }

// A survey, the pieces that are absent from the start and so block nothing, and those that may go
// through what they rest on or carry (see frame/older.stet).
pub spec data Rules { survey: Survey, absent: List<Name>, excused: List<Name> }

pub spec fn none_excused(survey: Survey, absent: [Name]) -> Rules {
  Rules { survey, absent, excused: [] }
}

pub spec fn all_excused(survey: Survey, absent: [Name]) -> Rules {
  Rules { survey, absent, excused: survey.pieces.entry_list().map(it => it.key) }
}

// Older versions let any piece go through what it rests on or carries.
pub spec type Edition = current | older

pub spec fn rules_of(edition: Edition, survey: Survey, absent: [Name]) -> Rules {
  match edition {
    :current => none_excused(survey, absent)
    :older => all_excused(survey, absent)
  }
}

pub spec fn has_block(rules: Rules, block: Block) -> Bool {
  not rules.absent.has(block.blocker)
    and (joints_make(rules.survey.joints, block)
      or (rules.survey.pieces.get(block.blocker) is some(blocker) and peg_makes(blocker, block))
      or (resting_makes(rules.survey, block) and not rules.excused.has(block.piece)))
}

pub spec fn joints_make(joints: [Joint], block: Block) -> Bool {
  any joint in joints { joint_makes(joint, block) }
}

pub spec fn joint_makes(joint: Joint, block: Block) -> Bool {
  (joint.first == block.piece
      and joint.second == block.blocker
      and not joint.slides.has(block.direction))
    or (joint.second == block.piece
      and joint.first == block.blocker
      and not joint.slides.has(opposite(block.direction)))
}

// A peg locks what it goes through. It also blocks itself, in every direction but its head's.
pub spec fn peg_makes(blocker: Piece, block: Block) -> Bool {
  blocker.kind is :peg
    and (blocker.supports.has(block.piece)
      or (block.piece == block.blocker and block.direction != blocker.orientation.head))
}

// Whether the piece would go down through what it rests on, or up through what it carries.
pub spec fn resting_makes(survey: Survey, block: Block) -> Bool {
  (block.direction is :down and rests_loose(survey, block.piece, block.blocker))
    or (block.direction is :up and rests_loose(survey, block.blocker, block.piece))
}

// A joint between the two takes the place of this altogether.
pub spec fn rests_loose(survey: Survey, timber: Name, support: Name) -> Bool {
  survey.pieces.get(timber) is some(piece)
    and piece.kind is :timber
    and piece.supports.has(support)
    and not any joint in survey.joints { is_between(joint, timber, support) }
}

// Whether all that stood in a piece's way by one survey still does by the other.
pub spec fn opens_nothing(before: Survey, after: Survey) -> Bool {
  every block: Block {
    not has_block(none_excused(before, []), block) or has_block(none_excused(after, []), block)
  }
}

// Whether the piece can slide out in this direction, once those in `taken_out` have.
pub spec fn is_free(rules: Rules, taken_out: [Name], piece: Name, direction: Direction) -> Bool {
  rules.survey.pieces.has(piece) and not taken_out.has(piece) and every blocker: Name {
    taken_out.has(blocker) or not has_block(rules, Block { piece, direction, blocker })
  }
}

// Whether the pieces can come out one by one, in this order. They can then go back in the opposite
// order, since that's the same moves in reverse.
pub spec fn is_dismantling(rules: Rules, order: [Name]) -> Bool {
  every at, piece in order {
    any direction: Direction { is_free(rules, order[..at], piece, direction) }
  }
}

pub spec data Order { names: List<Name> }

// Whether just these pieces can come out, in some order.
pub spec fn can_come_apart(rules: Rules, pieces: [Name]) -> Bool {
  any order: Order { is_order_for(rules, order, pieces) }
}

pub spec fn is_order_for(rules: Rules, order: Order, pieces: [Name]) -> Bool {
  is_dismantling(rules, order.names)
    and every name: Name { order.names.has(name) == pieces.has(name) }
}

pub proof fn one_more(rules: Rules, order: [Name], piece: Name, direction: Direction) {
  require is_dismantling(rules, order), is_free(rules, order, piece, direction)
  claim is_dismantling(rules, order + [piece])
}

pub proof fn one_fewer(rules: Rules, order: [Name]) {
  require is_dismantling(rules, order), order.size > 0
  claim is_dismantling(rules, order[..order.size - 1])
}

pub proof fn nothing_to_take_out() {
  claim every rules: Rules {
    every pieces: List<Name> {
      if pieces.is_empty() { can_come_apart(rules, pieces) }
    }
  }

  prove every rules: Rules { is_order_for(rules, Order { names: [] }, []) }
}

pub proof fn same_pieces(a: [Name], b: [Name]) {
  require every name: Name { a.has(name) == b.has(name) }
  claim every rules: Rules { can_come_apart(rules, a) == can_come_apart(rules, b) }
}

// An excuse never closes a way.
pub proof fn more_excuses(fewer: Rules, more: Rules, pieces: [Name]) {
  require identical(fewer.survey, more.survey), fewer.absent == more.absent
  require every name in fewer.excused { more.excused.has(name) or not more.survey.pieces.has(name) }
  claim if can_come_apart(fewer, pieces) { can_come_apart(more, pieces) }

  prove every order: Order {
    if is_order_for(fewer, order, pieces) { is_order_for(more, order, pieces) }
  }
}
