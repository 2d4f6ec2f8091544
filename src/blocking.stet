// What it means for pieces to stand in each other's way, and to be able to come apart. This is all
// for claims, and none of it runs.
import ./direction { Direction, opposite }
import ./names { Name }
import ./survey { Joint, Piece, Survey }

// `piece` can't go in `direction` while `blocker` is in place.
pub data Block { piece: Name, direction: Direction, blocker: Name }

pub spec fn has_block(survey: Survey, block: Block) -> Bool {
  (any joint in survey.joints { joint_makes(joint, block) })
    or (survey.pieces.get(block.blocker) is some(blocker) and peg_makes(blocker, block))
}

pub spec fn joint_makes(joint: Joint, block: Block) -> Bool {
  (joint.first == block.piece
      and joint.second == block.blocker
      and not joint.slides.has(block.direction))
    or (joint.second == block.piece
      and joint.first == block.blocker
      and not joint.slides.has(opposite(block.direction)))
}

// A peg locks what it goes through. It also blocks itself, in every direction but its head's.
pub spec fn peg_makes(blocker: Piece, block: Block) -> Bool {
  blocker.kind is :peg
    and (blocker.supports.has(block.piece)
      or (block.piece == block.blocker and block.direction != blocker.orientation.head))
}
