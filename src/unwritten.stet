// The unwritten joint. A timber and its support act as if they had `JOINT timber support except
// down`, so neither can pass through the other. A joint that's recorded between them takes its
// place. The claims state the same rule in blocking.stet, as `resting_makes`.
import ./blocking { Block, resting_makes, rests_loose }
import ./direction { Direction, opposite }
import ./names { Name }
import ./survey { is_between, Joint, Piece, Survey }

// The timber can't go this way, and so its support can't go the opposite one.
pub const closed_way: Direction = :down

// A peg doesn't rest on what it goes through.
fn rested_on(piece: Piece) -> [Name] {
  if piece.kind is :timber { piece.supports } else { [] }
}

fn rests_on(survey: Survey, timber: Name, support: Name) -> Bool {
  survey.pieces.get(timber) is some(piece) and rested_on(piece).has(support)
}

// What a piece would pass through if it went this way, whatever joints are recorded.
fn in_the_way(survey: Survey, name: Name, direction: Direction) -> List<Name> {
  if direction == closed_way and survey.pieces.get(name) is some(piece) { return rested_on(piece) }
  if direction != opposite(closed_way) { return [] }
  survey.pieces.filter_map((other, piece) => if rested_on(piece).has(name) { other } else { none })
}

// The things that an unwritten joint keeps the piece from passing, of those that are in place.
pub fn blockers(
  survey: Survey,
  name: Name,
  direction: Direction,
  is_in_place: fn(Name) -> Bool,
) -> List<Name> {
  claim every blocker: Name {
    result.has(blocker)
      == (is_in_place(blocker) and resting_makes(survey, Block { piece: name, direction, blocker }))
  }

  unjoined(survey, name, in_the_way(survey, name, direction).filter(other => is_in_place(other)))
}

// Those of a joint's directions that the unwritten joint of its two sides would leave open.
pub fn ways_left(survey: Survey, joint: Joint) -> List<Direction> {
  var ways = copy joint.slides
  if rests_on(survey, joint.first, joint.second) { ways.retain(way => way != closed_way) }
  if rests_on(survey, joint.second, joint.first) { ways.retain(way => way != opposite(closed_way)) }
  ways
}

// Each timber and a support of it that have an unwritten joint.
pub fn pairs(survey: Survey) -> List<(Name, Name)> {
  claim every timber: Name {
    every support: Name {
      result.has((timber, support)) == rests_loose(survey, timber, support)
    }
  }

  joined = joined_pairs(survey)
  var rests = List<(Name, Name)>()
  for name, piece in survey.pieces {
    invariant every timber: Name {
      every support: Name {
        rests.has((timber, support))
          == (not _rest.has(timber) and rests_loose(survey, timber, support))
      }
    }

    rests.append(
      rested_on(piece).map(support => (name, support)).filter(pair => not joined.has(pair))
    )
  }

  rests
}

// The two sides of each joint, both ways round.
fn joined_pairs(survey: Survey) -> Set<(Name, Name)> {
  claim every a: Name {
    every b: Name {
      result.has((a, b)) == any joint in survey.joints { is_between(joint, a, b) }
    }
  }

  var pairs = Set<(Name, Name)>()
  for at, joint in survey.joints {
    invariant every a: Name {
      every b: Name {
        pairs.has((a, b)) == any done in survey.joints[..at] { is_between(done, a, b) }
      }
    }

    pairs.add((joint.first, joint.second))
    pairs.add((joint.second, joint.first))
  }

  pairs
}

// Those of `others` that have no joint with the piece.
fn unjoined(survey: Survey, name: Name, others: [Name]) -> List<Name> {
  claim every other: Name {
    result.has(other)
      == (others.has(other) and not any joint in survey.joints { is_between(joint, name, other) })
  }

  var left = copy others
  for joint in survey.joints {
    if left.is_empty() { break }
    if joint.partner_of(name) is some(partner) { left.retain(other => other != partner) }
  }

  left
}
