// Lemmas for the proof that a frame can always be put back.
part of frame

// The piece goes on the end of whatever order the others had.
proof fn removal_keeps_ways_back(before: Frame, name: Name, direction: Direction, after: Frame) {
  require can_come_out(before, name, direction)
  require identical(after, Frame { ..before, out: after.out })
  require every other: Name {
    after.out.has(other) == (other == name or before.out.has(other))
  }

  claim keeps_ways_back(before, after)

  prove every edition: Edition {
    if has_way_back(before, before.survey, edition) { has_way_back(after, after.survey, edition) }
  } by {
    rules = rules_of(edition, before.survey, names_set_aside(before))
    prove every order: Order {
      if is_order_for(rules, order, names_due(before)) { can_come_apart(rules, names_due(after)) }
    } by {
      prove every other: Name { order.names.has(other) == is_due(before, other) }
      blocking.one_more(rules, order.names, name, direction)
      prove is_order_for(rules, Order { names: order.names + [name] }, names_due(after))
    }
  }
}

proof fn lifted_must_rise(frame: Frame, jacked: Name, rising: Name, other: Name) {
  require must_rise(frame, jacked, rising), lifts(frame.survey, rising, other)
  claim frame.out.has(other) or must_rise(frame, jacked, other)
}

// Nothing is due back after a JACK, and what was out keeps the order that it had.
proof fn jacking_keeps_ways_back(before: Frame, after: Frame) {
  require identical(after.survey, before.survey), identical(after.out, before.out)
  require before.raised.is_empty() or is_none_due(before), is_none_due(after)
  claim keeps_ways_back(before, after)

  blocking.nothing_to_take_out()
  prove names_due(after).is_empty()
  earlier = if before.raised.is_empty() {
    names_due(before)
  } else {
    names_in(before.out_before_jack)
  }

  prove if before.raised.is_empty() { names_set_aside(before) == [] }

  // These are the same pieces as before, so the order that they had still serves.
  blocking.same_pieces(earlier, names_in(after.out_before_jack))
}

// What was out before the first JACK is due back now.
proof fn lowering_keeps_ways_back(before: Frame, after: Frame) {
  require identical(after.survey, before.survey), identical(after.out, before.out)
  require is_none_due(before), after.raised.is_empty(), after.out_before_jack.is_empty()
  claim keeps_ways_back(before, after)

  blocking.nothing_to_take_out()

  // These are the same pieces as before, so the order that they had still serves.
  blocking.same_pieces(names_in(before.out_before_jack), names_due(after))
}

pub proof fn order_leaves_a_way_back(frame: Frame, excused: [Name], name: Name, others: [Name]) {
  require blocking.is_dismantling(rules_for(frame, excused), others)
  require every other: Name {
    others.has(other) == (other != name and is_due(frame, other))
  }

  claim leaves_way_with_excuses(frame, name, excused)
}

pub proof fn excuses_keep_a_way_back(frame: Frame, excused: [Name], name: Name) {
  claim if leaves_a_way_back(frame, name) { leaves_way_with_excuses(frame, name, excused) }
  claim if leaves_way_with_excuses(frame, name, excused) { leaves_some_way_back(frame, name) }

  rules = rules_for(frame, excused)
  blocking.more_excuses(
    rules,
    all_excused(frame.survey, names_set_aside(frame)),
    others_due(frame, name),
  )
}

// A path that was free with only some of the pieces out is still free with all of them out.
proof fn free_is_open(
  frame: Frame,
  rules: Rules,
  taken_out: [Name],
  name: Name,
  direction: Direction,
) {
  require identical(rules.survey, frame.survey), is_free(rules, taken_out, name, direction)
  require rules.absent == names_set_aside(frame), is_due(frame, name)
  require every other in taken_out { frame.out.has(other) }
  claim can_slide(frame, name, direction)
  claim rules.excused.has(name) or is_clear(frame, name, direction)
}

proof fn has_a_clear_path(frame: Frame, name: Name) {
  require is_due(frame, name)
  claim if has_clear_way_back(frame) { not is_cornered(frame, name) }

  rules = none_excused(frame.survey, names_set_aside(frame))
  prove every order: Order {
    if is_order_for(rules, order, names_due(frame)) { not is_cornered(frame, name) }
  } by {
    at = order.names.find(name) else 0
    prove every direction: Direction {
      if is_free(rules, order.names[..at], name, direction) { not is_cornered(frame, name) }
    } by {
      free_is_open(frame, rules, order.names[..at], name, direction)
    }
  }
}

proof fn last_out_can_return(frame: Frame, excused: [Name], order: Order) {
  require is_order_for(rules_for(frame, excused), order, names_due(frame)), not is_none_due(frame)
  claim order.names.last() is some(name)
    and frame.out.has(name)
    and can_go_next(frame, excused, name)

  rules = rules_for(frame, excused)
  name = order.names[order.names.size - 1]
  earlier = order.names[..order.names.size - 1]
  blocking.one_fewer(rules, order.names)
  prove every other: Name {
    earlier.has(other) == (other != name and is_due(frame, other))
  }

  order_leaves_a_way_back(frame, excused, name, earlier)
  piece = frame.survey.pieces[name]
  prove every direction: Direction {
    if is_free(rules, earlier, name, direction) { can_slide(frame, name, direction) }
  } by {
    free_is_open(frame, rules, earlier, name, direction)
  }

  // A peg comes out before whatever it goes through, so if it's last, those are all in place.
  prove every at, other in earlier {
    if piece.kind is :peg { not piece.supports.has(other) }
  } by {
    prove every direction: Direction {
      if is_free(rules, order.names[..at], other, direction) {
        not has_block(rules, Block { piece: other, direction, blocker: name })
      }
    }
  }
}
