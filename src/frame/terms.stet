// The frame's rules, as the claims state them. None of this runs, and it's kept apart from the code
// that it checks, so that one slip can't change both.
part of frame

// ## Where a piece is, in the words that frame.stet explains

spec fn is_away(frame: Frame, name: Name) -> Bool { frame.out.has(name) or frame.raised.has(name) }

pub spec fn is_due(frame: Frame, name: Name) -> Bool {
  frame.out.has(name) and not frame.out_before_jack.has(name)
}

// It's in place or raised.
spec fn is_standing(frame: Frame, name: Name) -> Bool {
  frame.survey.pieces.has(name) and not frame.out.has(name)
}

// Whatever came out since the first JACK is back.
spec fn is_none_due(frame: Frame) -> Bool {
  every name, _ in frame.out { frame.out_before_jack.has(name) }
}

pub spec fn names_out(frame: Frame) -> List<Name> {
  claim every name: Name { result.has(name) == frame.out.has(name) }

  frame.out.entry_list().map(it => it.key)
}

pub spec fn names_due(frame: Frame) -> List<Name> {
  claim every name: Name { result.has(name) == is_due(frame, name) }

  names_out(frame).filter(name => not frame.out_before_jack.has(name))
}

pub spec fn others_due(frame: Frame, name: Name) -> List<Name> {
  claim every other: Name {
    result.has(other) == (other != name and is_due(frame, other))
  }

  names_due(frame).filter(other => other != name)
}

pub spec fn names_set_aside(frame: Frame) -> List<Name> {
  claim every name: Name {
    result.has(name) == (frame.raised.has(name) or frame.out_before_jack.has(name))
  }

  names_in(frame.raised) + names_in(frame.out_before_jack)
}

// ## Moving one piece

pub spec fn can_come_out(frame: Frame, name: Name, direction: Direction) -> Bool {
  frame.mode is :work
    and not is_away(frame, name)
    and can_slide(frame, name, direction)
    and is_clear(frame, name, direction)
    and is_relieved(frame, name)
}

// The piece can slide in, and all the others could still follow it.
pub spec fn can_go_back(
  frame: Frame,
  name: Name,
  direction: Direction,
  orientation: Orientation,
) -> Bool {
  is_ready(frame, name, orientation)
    and can_enter(frame, name, opposite(direction))
    and leaves_a_way_back(frame, name)
}

spec fn can_enter(frame: Frame, name: Name, path: Direction) -> Bool {
  can_slide(frame, name, path) and is_clear(frame, name, path)
}

// The piece is due back, lies as it was surveyed, and would be supported.
spec fn is_ready(frame: Frame, name: Name, orientation: Orientation) -> Bool {
  frame.mode is :reassembly
    and is_due(frame, name)
    and frame.survey.pieces.get(name)?.orientation == orientation
    and is_supported(frame, name)
}

// Every joint whose other piece is still there allows the direction.
spec fn joints_allow(frame: Frame, name: Name, direction: Direction) -> Bool {
  every joint in frame.survey.joints {
    (joint.first != name or is_away(frame, joint.second) or joint.slides.has(direction))
      and (joint.second != name
        or is_away(frame, joint.first)
        or joint.slides.has(opposite(direction)))
  }
}

// Nothing that the piece rests on or carries is still there, and in the way.
spec fn is_clear(frame: Frame, name: Name, direction: Direction) -> Bool {
  every blocker: Name {
    is_away(frame, blocker)
      or not resting_makes(frame.survey, Block { piece: name, direction, blocker })
  }
}

spec fn can_slide(frame: Frame, name: Name, direction: Direction) -> Bool {
  frame.survey.pieces.get(name) is some(piece)
    and (piece.kind is :timber or direction == piece.orientation.head)
    and joints_allow(frame, name, direction)
}

// No peg goes through the piece, and every timber that rests on it has a prop instead.
spec fn is_relieved(frame: Frame, name: Name) -> Bool {
  every other, piece in frame.survey.pieces {
    not piece.supports.has(name)
      or is_away(frame, other)
      or (piece.kind is :timber and frame.props.has(Prop { under: other, instead_of: name }))
  }
}

spec fn is_supported(frame: Frame, name: Name) -> Bool {
  frame.survey.pieces.get(name) is some(piece) and every support in piece.supports {
    not frame.out.has(support) or frame.props.has(Prop { under: name, instead_of: support })
  }
}

// ## Raising and lowering

pub spec fn can_jack(frame: Frame, name: Name) -> Bool {
  frame.mode is :work
    and frame.survey.pieces.has(name)
    and not is_away(frame, name)
    and (frame.raised.is_empty() or is_none_due(frame))
    and not must_rise(frame, name, ground)
}

pub spec fn can_lower(frame: Frame) -> Bool {
  frame.mode is :reassembly and not frame.raised.is_empty() and is_none_due(frame)
}

spec fn has_jack(frame: Frame, jack: Jack) -> Bool {
  frame.survey.pieces.get(jack.under) is some(piece)
    and piece.kind is :timber
    and piece.supports.has(jack.instead_of)
    and frame.raised.has(jack.under)
    and not frame.raised.has(jack.instead_of)
}

// Whether there's no raising the one piece without the other.
pub spec fn must_rise(frame: Frame, jacked: Name, other: Name) -> Bool {
  every group: Set<Name> {
    not (group.has(jacked) and lifts_no_more(frame.survey, group, names_out(frame)))
      or group.has(other)
  }
}

// ## Labels

// Whether wood of that label is waiting to be fitted as the piece, or ever was fitted.
spec fn has_label(frame: Frame, piece: Name, label: Name) -> Bool {
  frame.out.get(piece)?.replacement?.label == label
    or any repair in frame.repairs { repair.piece == piece and repair.label == label }
}

pub spec fn may_use_label(frame: Frame, piece: Name, label: Name) -> Bool {
  label != ground
    and (label == piece
      or has_label(frame, piece, label)
      or (not frame.survey.pieces.has(label)
        and every other: Name { not has_label(frame, other, label) }))
}

// ## Making the frame whole

pub spec fn can_finish(frame: Frame) -> Bool {
  frame.mode is :reassembly
    and frame.out.is_empty()
    and frame.raised.is_empty()
    and frame.props.is_empty()
}

// There's an order in which all the pieces that are out can slide back in, if they meet as `survey`
// says. Those that are due go back under any raised work, and the rest once that's been lowered.
pub spec fn has_way_back(frame: Frame, survey: Survey, edition: Edition) -> Bool {
  can_come_apart(rules_of(edition, survey, names_set_aside(frame)), names_due(frame))
    and can_come_apart(rules_of(edition, survey, []), names_in(frame.out_before_jack))
}

// There's one in which no piece goes through what it rests on or carries.
pub spec fn has_clear_way_back(frame: Frame) -> Bool { has_way_back(frame, frame.survey, :current) }

// There's one if they may. That's all that can be said of a repair that an older version began.
pub spec fn has_way_back_by_older_rules(frame: Frame) -> Bool {
  has_way_back(frame, frame.survey, :older)
}

// Whatever way back there was, by either edition of the rules, there still is one.
spec fn keeps_ways_back(before: Frame, after: Frame) -> Bool {
  every edition: Edition {
    not has_way_back(before, before.survey, edition) or has_way_back(after, after.survey, edition)
  }
}

// With this piece back, the others that are due would still have a clear way in.
pub spec fn leaves_a_way_back(frame: Frame, name: Name) -> Bool {
  can_come_apart(none_excused(frame.survey, names_set_aside(frame)), others_due(frame, name))
}

// They'd have a way by the older rules at least.
pub spec fn leaves_some_way_back(frame: Frame, name: Name) -> Bool {
  can_come_apart(all_excused(frame.survey, names_set_aside(frame)), others_due(frame, name))
}

// ## Corrections

// Whether this survey would have let the raised work go up, and has a clear way back for all that's
// out.
spec fn suits_repair(frame: Frame, survey: Survey) -> Bool {
  lifts_no_more(survey, frame.raised, names_in(frame.out_before_jack))
    and has_way_back(frame, survey, :current)
}

// Whether the two differ in nothing but their joints.
spec fn has_moved_nothing(before: Frame, after: Frame) -> Bool {
  identical(after.survey.pieces, before.survey.pieces)
    and (after.mode, after.damaged, after.repairs) == (before.mode, before.damaged, before.repairs)
    and identical(after.out, before.out)
    and identical(after.props, before.props)
    and identical(after.raised, before.raised)
    and identical(after.out_before_jack, before.out_before_jack)
}

// ## Returns in an older repair

// Like `can_go_back`, but the piece may be forced along a path that isn't clear, and the others may
// use these excuses.
pub spec fn can_go_back_excused(
  frame: Frame,
  name: Name,
  direction: Direction,
  orientation: Orientation,
  excused: [Name],
) -> Bool {
  is_ready(frame, name, orientation)
    and can_enter_excused(frame, name, opposite(direction))
    and leaves_way_with_excuses(frame, name, excused)
}

spec fn can_enter_excused(frame: Frame, name: Name, path: Direction) -> Bool {
  can_slide(frame, name, path)
    and (is_clear(frame, name, path) or is_forced_along(frame, name, path))
}

// No path is clear, and this is the piece's own, or its joints no longer allow that.
spec fn is_forced_along(frame: Frame, name: Name, path: Direction) -> Bool {
  is_cornered(frame, name)
    and frame.out.get(name) is some(removal)
    and (path == removal.direction or not can_slide(frame, name, removal.direction))
}

spec fn is_cornered(frame: Frame, name: Name) -> Bool {
  every path: Direction { not can_enter(frame, name, path) }
}

pub spec fn leaves_way_with_excuses(frame: Frame, name: Name, excused: [Name]) -> Bool {
  can_come_apart(rules_for(frame, excused), others_due(frame, name))
}

// What the pieces that are due back have to get past.
pub spec fn rules_for(frame: Frame, excused: [Name]) -> Rules {
  Rules { survey: frame.survey, absent: names_set_aside(frame), excused }
}

spec fn can_go_next(frame: Frame, excused: [Name], name: Name) -> Bool {
  is_due(frame, name)
    and (any path: Direction { can_enter_excused(frame, name, path) })
    and (frame.survey.pieces.get(name)?.kind == :timber or is_supported(frame, name))
    and leaves_way_with_excuses(frame, name, excused)
}
