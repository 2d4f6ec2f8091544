// Lemmas for the proofs about saved frames.
part of state

// So a change to one frame leaves every other to load as it did.
pub proof fn other_frames_are_kept(
  before: State,
  after: State,
  changed: Name,
  other: Name,
  frame: Frame,
) {
  require after.differs_only_for(before, changed), other != changed
  claim after.holds(other, frame) == before.holds(other, frame)
}

proof fn stays_sound(before: State, after: State, changed: Name) {
  require after.differs_only_for(before, changed)
  claim not before.is_sound() or not after.has_sound_frame(changed) or after.is_sound()

  prove every other: Name {
    other == changed or not before.has_sound_frame(other) or after.has_sound_frame(other)
  } by {
    prove every frame: Frame {
      if other != changed { after.holds(other, frame) == before.holds(other, frame) }
    }
  }
}

proof fn same_way_back(a: Frame, b: Frame) {
  require is_same(a, b)
  claim can_be_put_back(a) == can_be_put_back(b)

  (first, second) = (blocking.all_excused(a.survey, []), blocking.all_excused(b.survey, []))
  prove every block: blocking.Block {
    blocking.has_block(first, block) == blocking.has_block(second, block)
  }

  prove every order: blocking.Order {
    blocking.is_dismantling(first, order.names) == blocking.is_dismantling(second, order.names)
  }
}
