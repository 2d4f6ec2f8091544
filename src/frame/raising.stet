// Raising work on jacks, and lowering it again.
part of frame

pub fn Frame.jack(edit self, name: Name, index: lifting.Index) {
  proved require is_index_of(index, @survey)

  // **Raising.** Just what has to rise does, and it's refused if that takes in the ground.
  claim succeeds == can_jack(old self, name)
  claim if succeeds {
    every other: Name {
      @raised.has(other) == ((old @raised).has(other) or must_rise(old self, name, other))
        and @out_before_jack.has(other) == @out.has(other)
    }
  }

  claim identical(self, Frame { ..old self, raised: @raised, out_before_jack: @out_before_jack })
  claim if fails { identical(self, old self) }

  @check_mode(:work)
  _ = @survey.piece(name)
  if @out.has(name) { fail Refusal.already_out(name) }
  @check_not_set_aside(name)
  due = @due_back()
  if not @raised.is_empty() and not due.is_empty() { fail Refusal.too_late_to_jack(due) }
  rising = @rising_with(name, index)
  @raised.add_all(rising)
  @out_before_jack.extend(due)
  prove every other: Name { @out_before_jack.has(other) == @out.has(other) }
  proof jacking_keeps_ways_back(old self, self)
}

pub fn Frame.lower(edit self) {
  claim succeeds == can_lower(old self)
  claim if succeeds { @raised.is_empty() } else { identical(self, old self) }

  @check_mode(:reassembly)
  if @raised.is_empty() { fail Refusal.nothing_raised }
  due = @due_back()
  if not due.is_empty() { fail Refusal.too_soon_to_lower(due) }
  @raised.clear()
  @out_before_jack.clear()
  proof lowering_keeps_ways_back(old self, self)
}

// As they were surveyed.
pub fn Frame.raised_in_order(self) -> List<Name> {
  @survey.pieces.filter_map((name, _) => if @raised.has(name) { name } else { none })
}

// They're in the order that the timbers and their supports were surveyed.
pub fn Frame.jacks(self) -> List<Jack> {
  claim every jack: Jack { result.has(jack) == has_jack(self, jack) }

  var jacks = List<Jack>()
  for under, piece in @survey.pieces {
    invariant every jack: Jack {
      jacks.has(jack) == (not _rest.has(jack.under) and has_jack(self, jack))
    }

    if piece.kind is not :timber or not @raised.has(under) { continue }
    left_behind = piece.supports.filter(support => not @raised.has(support))
    jacks.append(left_behind.map(instead_of => Jack { under, instead_of }))
  }

  jacks
}

// The piece, and all that would go up with it. It's refused if that would take in the ground.
pub fn Frame.rising_with(self, name: Name, index: lifting.Index) -> Set<Name> {
  proved require is_index_of(index, @survey)
  claim if succeeds {
    result.has(name) and lifts_no_more(@survey, result, names_out(self))
  }

  claim if succeeds {
    every other in result { other == name or is_standing(self, other) }
  }

  claim if succeeds {
    every other: Name { result.has(other) == must_rise(self, name, other) }
  }

  claim if name != ground { fails == must_rise(self, name, ground) }

  spec out = names_out(self)
  var rising = Set.of([name]), to_visit: List<Name> = [name]
  while to_visit.pop() is some(piece) {
    invariant rising.has(name) and every other in to_visit { rising.has(other) }
    invariant every other in rising { other == name or is_standing(self, other) }
    invariant every other in rising { must_rise(self, name, other) }
    invariant every other in rising {
      to_visit.has(other) or leaves_none_behind(@survey, rising, out, other)
    }

    lifted = index.get(piece) else continue
    prove every other in lifted { @out.has(other) or must_rise(self, name, other) } by {
      lifted_must_rise(self, name, piece, other)
    }

    if lifted.has(ground) { fail Refusal.blocked(name, [:grounded(piece)]) }
    for at, other in lifted {
      invariant rising.has(name) and rising.has(piece)
      invariant every it in to_visit { rising.has(it) }
      invariant every it in rising { it == name or is_standing(self, it) }
      invariant every it in rising { must_rise(self, name, it) }
      invariant every it in lifted[..at] { rising.has(it) or @out.has(it) }
      invariant every it in rising {
        it == piece or to_visit.has(it) or leaves_none_behind(@survey, rising, out, it)
      }

      if not @out.has(other) and rising.add(other) { to_visit.push(other) }
    }
  }

  rising
}

// **Nothing is torn.** Nothing that's left below would have kept a raised piece from going up.
pub proof fn nothing_holds_raised_work_down(frame: Frame, piece: Name, blocker: Name) {
  require frame.raised.has(piece), not is_away(frame, blocker)
  claim not has_block(none_excused(frame.survey, []), Block { piece, direction: :up, blocker })
}
