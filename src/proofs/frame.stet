// Lemmas for the proof that a frame can always be put back.
part of frame

proof fn whole_frame_is_back(frame: Frame) {
  require frame.out.is_empty()
  claim can_be_put_back(frame) and has_clear_way_back(frame)

  blocking.nothing_to_take_out()
}

// The piece goes on the end of whatever order the others had.
proof fn removal_keeps_a_way_back(
  rules: Rules,
  before: Frame,
  name: Name,
  direction: Direction,
  after: Frame,
) {
  require not before.out.has(name), can_slide(before, name, direction), is_relieved(before, name)
  require is_clear(before, name, direction), identical(rules.survey, before.survey)
  require every other: Name {
    after.out.has(other) == (other == name or before.out.has(other))
  }

  claim not can_come_apart(rules, names_out(before)) or can_come_apart(rules, names_out(after))

  prove every order: Order {
    if is_order_for(rules, order, names_out(before)) { can_come_apart(rules, names_out(after)) }
  } by {
    prove every other: Name { order.names.has(other) == before.out.has(other) }
    blocking.one_more(rules, order.names, name, direction)
    prove is_order_for(rules, Order { names: order.names + [name] }, names_out(after))
  }
}

pub proof fn order_leaves_a_way_back(frame: Frame, excused: [Name], name: Name, others: [Name]) {
  require blocking.is_dismantling(Rules { survey: frame.survey, excused }, others)
  require every other: Name {
    others.has(other) == (other != name and frame.out.has(other))
  }

  claim leaves_a_way_back(frame, excused, name)

  prove is_order_for(
    Rules { survey: frame.survey, excused },
    Order { names: others },
    others_out(frame, name),
  )
}

proof fn last_out_can_return(frame: Frame, excused: [Name], order: Order) {
  require is_order_for(Rules { survey: frame.survey, excused }, order, names_out(frame)),
    not frame.out.is_empty()
  claim order.names.last() is some(name)
    and frame.out.has(name)
    and can_go_next(frame, excused, name)

  rules = Rules { survey: frame.survey, excused }
  name = order.names[order.names.size - 1]
  earlier = order.names[..order.names.size - 1]
  blocking.one_fewer(rules, order.names)
  prove every other: Name {
    earlier.has(other) == (other != name and frame.out.has(other))
  }

  order_leaves_a_way_back(frame, excused, name, earlier)
  piece = frame.survey.pieces[name]
  prove every direction: Direction {
    if is_free(rules, earlier, name, direction) { can_slide(frame, name, direction) }
  } by {
    prove not has_block(rules, Block { piece: name, direction, blocker: name })
    prove every joint in frame.survey.joints {
      (earlier.has(joint.first)
          or not has_block(rules, Block { piece: name, direction, blocker: joint.first }))
        and (earlier.has(joint.second)
          or not has_block(rules, Block { piece: name, direction, blocker: joint.second }))
    }
  }

  // A peg comes out before whatever it goes through, so if it's last, those are all in place.
  prove every at, other in earlier {
    if piece.kind is :peg { not piece.supports.has(other) }
  } by {
    prove every direction: Direction {
      if is_free(rules, order.names[..at], other, direction) {
        not has_block(rules, Block { piece: other, direction, blocker: name })
      }
    }
  }
}
