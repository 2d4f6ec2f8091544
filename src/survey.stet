// What a carpenter records about a frame: its pieces, and the joints between them. The pieces are
// fixed once a repair begins, but a joint can be corrected at any time.
import ./blocking { Block, joints_make, opens_nothing, resting_makes }
import ./direction { Direction, opposite, Orientation }
import ./names { Name }
import ./refusal { Refusal }
import ./unwritten

pub const max_pieces = 2_000
pub const max_joints = 10_000
pub const max_supports = 16

// The foundation. It can be a support or one side of a joint, but it isn't a piece, so it never
// comes out.
pub const ground: Name = "ground"

pub type Kind = timber | peg

// A timber needs every one of its supports. A peg's supports are the pieces that it goes through.
// It locks them, and is drawn out toward its head.
pub data Piece { kind: Kind, orientation: Orientation, supports: List<Name> }
  where not supports.is_empty()

// `first` can slide free of `second` in any of `slides`, so `second` can in their opposites.
pub data Joint { first: Name, second: Name, slides: List<Direction> }

// How a JOINT gave its directions: as those that are open, or after `except` as those that aren't.
pub type Wording = listed | excepted

// The piece on the other side, or none if the joint isn't one of this piece's.
pub fn Joint.partner_of(self, name: Name) -> read Name? {
  if name == @first { @second } else if name == @second { @first } else { none }
}

// `name` is one of the joint's two pieces.
pub fn Joint.lets_slide(self, name: Name, direction: Direction) -> Bool {
  @slides.has(if name == @first { direction } else { opposite(direction) })
}

// The ways that one of the joint's two pieces can slide free of the other.
pub fn Joint.ways_for(self, name: Name) -> List<Direction> {
  Direction.all.filter(way => @lets_slide(name, way))
}

fn Joint.joins(self, a: Name, b: Name) -> Bool {
  (@first == a and @second == b) or (@first == b and @second == a)
}

pub type Survey {
  pub readonly pieces: Map<Name, Piece> = Map(),
  pub readonly joints: List<Joint> = [],
}
  claim not @pieces.has(ground)

  // Nothing rests on itself, or on a piece that isn't recorded.
  claim every name, piece in @pieces {
    every support in piece.supports {
      support != name and (support == ground or @pieces.has(support))
    }
  }

  // A joint is between two different things that are recorded.
  claim every joint in @joints {
    joint.first != joint.second
      and (joint.first == ground or @pieces.has(joint.first))
      and (joint.second == ground or @pieces.has(joint.second))
  }

  // A direction that a joint has closed stays closed, until that joint or its piece is forgotten.
  claim every method except [unjoin, erase] {
    every block: Block {
      if joints_make(old @joints, block) { joints_make(@joints, block) }
    }
  }

pub Survey is Equal

pub fn Survey.new() -> Survey { Survey {} }

// Rebuilds a saved survey. Returns none if it breaks the rules above.
pub fn Survey.restore(take pieces: Map<Name, Piece>, take joints: List<Joint>) -> Survey? {
  has_supports = pieces.all((name, piece) => {
    piece.supports.all(support => support != name and is_known(pieces, support))
  })

  has_joint_ends = joints.all(joint => {
    joint.first != joint.second and is_known(pieces, joint.first) and is_known(pieces, joint.second)
  })

  if pieces.has(ground) or not has_supports or not has_joint_ends { return none }
  Survey { pieces, joints }
}

fn is_known(pieces: Map<Name, Piece>, name: Name) -> Bool { name == ground or pieces.has(name) }

pub fn Survey.piece(self, name: Name) -> read Piece {
  @pieces.get(name) else fail Refusal.no_such_piece(name)
}

// The pieces that rest on this one, or are pegs through it.
pub fn Survey.dependents(self, name: Name) -> List<Name> {
  claim every other: Name {
    result.has(other) == (@pieces.get(other) is some(piece) and piece.supports.has(name))
  }

  @pieces.filter_map((other, piece) => if piece.supports.has(name) { other } else { none })
}

fn Survey.check_known(self, name: Name) {
  if not is_known(@pieces, name) { fail Refusal.no_such_piece(name) }
}

fn Survey.check_supports(self, name: Name, supports: [Name]) {
  claim if succeeds {
    every support in supports {
      support != name and (support == ground or @pieces.has(support))
    }
  }

  if supports.size > max_supports { fail Refusal.full("supports of one piece", max_supports) }
  if supports.has(name) { fail Refusal.named_twice(name) }
  for at, support in supports {
    @check_known(support)
    if supports[..at].has(support) { fail Refusal.named_twice(support) }
  }
}

pub fn Survey.add(edit self, name: Name, piece: Piece) {
  claim @joints == old @joints
  claim if succeeds {
    every other: Name {
      @pieces.get(other) == if other == name { some(piece) } else { (old @pieces).get(other) }
    }
  }

  claim if fails { identical(self, old self) }

  if name == ground or @pieces.has(name) { fail Refusal.name_in_use(name) }
  if @pieces.size >= max_pieces { fail Refusal.full("pieces in a frame", max_pieces) }
  @check_supports(name, piece.supports)
  @pieces[name] = piece
}

// Replaces a piece's record, and keeps its joints.
pub fn Survey.amend(edit self, name: Name, piece: Piece) {
  claim @joints == old @joints
  claim if succeeds {
    every other: Name {
      @pieces.get(other) == if other == name { some(piece) } else { (old @pieces).get(other) }
    }
  }

  claim if fails { identical(self, old self) }

  _ = @piece(name)
  @check_supports(name, piece.supports)
  @pieces[name] = piece
}

// Forgets a piece and its joints.
pub fn Survey.erase(edit self, name: Name) {
  claim if succeeds {
    @joints == (old @joints).filter(joint => joint.first != name and joint.second != name)
  }

  claim if succeeds {
    every other: Name {
      @pieces.get(other) == if other == name { none } else { (old @pieces).get(other) }
    }
  }

  claim if fails { identical(self, old self) }

  _ = @piece(name)
  for other, piece in @pieces {
    if piece.supports.has(name) { fail Refusal.needed_by(other) }
  }

  @joints.retain(joint => joint.partner_of(name) is none)
  @pieces.retain((other, _) => other != name)
}

// Two pieces have one joint at most, so a further one narrows it to the directions that both allow.
// One that was worded with `except` narrows the unwritten joint of a timber and its support too.
// Returns the ways that its first piece can now slide.
pub fn Survey.join(edit self, joint: Joint, wording: Wording) -> List<Direction> {
  claim identical(@pieces, old @pieces)
  claim if succeeds { has_joined(old self, joint, wording, @joints) }
  claim if wording is :excepted { opens_nothing(old self, self) }
  claim if fails { identical(self, old self) }

  @check_known(joint.first)
  @check_known(joint.second)
  if joint.first == joint.second { fail Refusal.named_twice(joint.first) }
  if @joints.find_where(other => other.joins(joint.first, joint.second)) is some(at) {
    recorded = @joints[at].ways_for(joint.first)
    slides = joint.slides.filter(way => recorded.has(way))
    if slides.is_empty() {
      fail Refusal.no_common_way(joint.first, joint.second, recorded)
    }

    @joints[at] = Joint { ..joint, slides }
    return slides
  }

  var slides = copy joint.slides
  if wording is :excepted {
    slides = unwritten.ways_left(self, joint)
    if slides.is_empty() { fail Refusal.no_way_left(joint.first, joint.second) }
  }

  if @joints.size >= max_joints { fail Refusal.full("joints in a frame", max_joints) }
  @joints.push(Joint { ..joint, slides })
  slides
}

pub fn Survey.unjoin(edit self, a: Name, b: Name) {
  claim if fails { identical(self, old self) }

  at = @joints.find_where(joint => joint.joins(a, b)) else fail Refusal.no_such_joint(a, b)
  _ = @joints.remove(at)
}

// ## What a JOINT does, as the claims state it

pub spec fn has_joined(survey: Survey, joint: Joint, wording: Wording, after: [Joint]) -> Bool {
  before = survey.joints
  if before.any(was => is_between(was, joint.first, joint.second)) {
    any at, was in before {
      after.get(at) is some(now)
        and is_narrowed(was, joint, now)
        and after == before.with_item_at(at, now)
    }
  } else if wording is :excepted {
    after.last() is some(now) and keeps_unwritten(survey, joint, now) and after == before + [now]
  } else {
    after == before + [joint]
  }
}

// Whether `now` allows just what `given` does, short of going through what's rested on or carried.
spec fn keeps_unwritten(survey: Survey, given: Joint, now: Joint) -> Bool {
  (now.first, now.second) == (given.first, given.second)
    and not now.slides.is_empty()
    and every direction: Direction {
      now.slides.has(direction)
        == (given.slides.has(direction)
          and not resting_makes(survey, Block { piece: now.first, direction, blocker: now.second }))
    }
}

// Whether all three are between the same pieces, and `now` allows just what both the others do.
spec fn is_narrowed(was: Joint, further: Joint, now: Joint) -> Bool {
  is_between(was, further.first, further.second)
    and (now.first, now.second) == (further.first, further.second)
    and not now.slides.is_empty()
    and every way: Direction {
      now.slides.has(way)
        == (further.slides.has(way)
          and was.slides.has(if was.first == further.first { way } else { opposite(way) }))
    }
}

pub spec fn is_between(joint: Joint, a: Name, b: Name) -> Bool {
  (joint.first, joint.second) == (a, b) or (joint.first, joint.second) == (b, a)
}
