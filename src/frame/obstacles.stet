// What stands in a piece's way. A removal, a return and WHY all ask the same questions.
part of frame

pub fn Frame.slide_obstacles(self, name: Name, direction: Direction) -> List<Obstacle> {
  @fit_obstacles(name, direction) + @resting_obstacles(name, direction)
}

// What the piece's joints forbid, and its head if it's a peg.
fn Frame.fit_obstacles(self, name: Name, direction: Direction) -> List<Obstacle> {
  claim succeeds == @survey.pieces.has(name)
  claim if succeeds { result.is_empty() == can_slide(self, name, direction) }

  piece = @survey.piece(name)
  var found = @joint_obstacles(name, direction)
  if piece.kind is :peg and direction != piece.orientation.head {
    found.push(:draws_only(piece.orientation.head))
  }

  found
}

// What keeps a piece from sliding out in this direction, or in from it.
pub fn Frame.joint_obstacles(self, name: Name, direction: Direction) -> List<Obstacle> {
  claim result.is_empty() == joints_allow(self, name, direction)

  @survey.joints.filter_map(joint => {
    partner = try joint.partner_of(name)
    if @is_away(partner) or joint.lets_slide(name, direction) { return none }
    Obstacle.joint(partner, joint.ways_for(name))
  })
}

// What the piece rests on or carries, and would go through.
fn Frame.resting_obstacles(self, name: Name, direction: Direction) -> List<Obstacle> {
  claim result.is_empty() == is_clear(self, name, direction)

  others = unwritten.blockers(@survey, name, direction, other => not @is_away(other))
  others.map(other => if direction == unwritten.closed_way {
    Obstacle.through_support(other)
  } else {
    Obstacle.through_load(other)
  })
}

// The pegs that lock a piece, and the timbers that would fall without it.
pub fn Frame.dependent_obstacles(self, name: Name) -> List<Obstacle> {
  claim result.is_empty() == is_relieved(self, name)

  var found = List<Obstacle>()
  for other, piece in @survey.pieces {
    if not piece.supports.has(name) or @is_away(other) { continue }
    if piece.kind is :peg {
      found.push(:pegged_by(other))
    } else if not @props.has(Prop { under: other, instead_of: name }) {
      found.push(:unpropped_load(other))
    }
  }

  found
}

// The supports that a piece would be without if it went back now.
pub fn Frame.support_obstacles(self, name: Name) -> List<Obstacle> {
  claim succeeds == @survey.pieces.has(name)
  claim if succeeds { result.is_empty() == is_supported(self, name) }

  piece = @survey.piece(name)
  piece.supports.filter_map(support => {
    if not @out.has(support) or @props.has(Prop { under: name, instead_of: support }) {
      return none
    }

    if piece.kind is :peg {
      Obstacle.nothing_to_peg(support)
    } else {
      Obstacle.missing_support(support)
    }
  })
}
