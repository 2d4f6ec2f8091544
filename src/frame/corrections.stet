// JOINT and UNJOINT, which can correct a joint in the middle of a repair.
part of frame

// Returns the ways that the joint's first piece can now slide.
pub fn Frame.join(edit self, joint: Joint, wording: Wording) -> List<Direction> {
  claim if succeeds { has_joined(old @survey, joint, wording, @survey.joints) }
  claim if succeeds { has_moved_nothing(old self, self) } else { identical(self, old self) }

  proof blocking.nothing_to_take_out()
  if @mode is :survey { return @survey.join(joint, wording) }
  var corrected = copy @survey
  slides = corrected.join(joint, wording)
  @adopt(corrected)
  slides
}

pub fn Frame.unjoin(edit self, a: Name, b: Name) {
  claim if succeeds { has_moved_nothing(old self, self) } else { identical(self, old self) }

  proof blocking.nothing_to_take_out()
  if @mode is :survey { return @survey.unjoin(a, b) }
  var corrected = copy @survey
  corrected.unjoin(a, b)
  @adopt(corrected)
}

// Goes on with the repair by other joints. They needn't allow the ways that pieces came out, but
// they have to allow the raising, and leave a way back both before LOWER and after it.
fn Frame.adopt(edit self, take corrected: Survey) {
  proved require identical(corrected.pieces, @survey.pieces)

  // **Correction.** It's refused only if it would tear raised work, or leave no clear way back.
  claim if has_clear_way_back(old self) { succeeds == suits_repair(old self, old corrected) }
  claim if succeeds {
    identical(@survey, old corrected) and has_moved_nothing(old self, self)
  }

  claim if fails { identical(self, old self) }

  if lifting.torn_link(corrected, @raised, @out_before_jack) is some((name, holder)) {
    fail Refusal.would_tear(name, holder)
  }

  stranded = excuses.stranded(@survey, corrected, @set_aside(), @due_back())
    + excuses.stranded(@survey, corrected, absent: [], out: @out_before_jack.keys())
  if not stranded.is_empty() { fail Refusal.would_strand(stranded) }
  @survey = corrected
}
