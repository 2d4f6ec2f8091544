// Lemmas for the proofs about saved frames.
part of state

// So a change to one frame leaves every other to load as it did.
pub proof fn other_frames_are_kept(
  before: State,
  after: State,
  changed: Name,
  other: Name,
  frame: Frame,
) {
  require after.differs_only_for(before, changed), other != changed
  claim after.holds(other, frame) == before.holds(other, frame)
}

proof fn stays_sound(before: State, after: State, changed: Name) {
  require after.differs_only_for(before, changed)
  claim not before.is_sound() or not after.has_sound_frame(changed) or after.is_sound()

  prove every other: Name {
    other == changed or not before.has_sound_frame(other) or after.has_sound_frame(other)
  } by {
    prove every frame: Frame {
      if other != changed { after.holds(other, frame) == before.holds(other, frame) }
    }
  }
}

proof fn same_way_back(a: Frame, b: Frame) {
  require is_same(a, b)
  claim has_way_back_by_older_rules(a) == has_way_back_by_older_rules(b)

  prove names_set_aside(a) == names_set_aside(b) and names_due(a) == names_due(b)

  same_orders(a, b, names_set_aside(a), names_due(a))

  // The rest go back once the work is lowered.
  same_orders(a, b, [], names_in(a.out_before_jack))
}

proof fn same_orders(a: Frame, b: Frame, absent: [Name], pieces: [Name]) {
  require is_same(a, b)
  claim blocking.can_come_apart(blocking.all_excused(a.survey, absent), pieces)
    == blocking.can_come_apart(blocking.all_excused(b.survey, absent), pieces)

  (first, second) = (blocking.all_excused(a.survey, absent), blocking.all_excused(b.survey, absent))
  prove every block: blocking.Block {
    blocking.has_block(first, block) == blocking.has_block(second, block)
  }

  prove every order: blocking.Order {
    blocking.is_dismantling(first, order.names) == blocking.is_dismantling(second, order.names)
  }
}

proof fn same_lifts(a: Frame, b: Frame) {
  require is_same(a, b)
  claim every jacked: Name {
    every other: Name { must_rise(a, jacked, other) == must_rise(b, jacked, other) }
  }

  prove every group: Set<Name> {
    lifts_no_more(a.survey, group, names_out(a)) == lifts_no_more(b.survey, group, names_out(b))
  }
}

proof fn stays_complete(saved: Frame, survey: Survey, raised: Set<Name>, out: Set<Name>) {
  require identical(survey.pieces.entry_list(), saved.survey.pieces.entry_list())
  require survey.joints == saved.survey.joints, identical(raised.items(), saved.raised.items())
  require identical(out.items(), saved.out_before_jack.items())
  claim lifts_no_more(survey, raised, names_in(out))
}
