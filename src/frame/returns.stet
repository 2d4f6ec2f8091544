// Putting a piece back. This is the whole rule for any repair that this version began: the two
// `unexcused_` calls are proved to hand back its obstacles unchanged. They're in older.stet.
part of frame

// `direction` is the way that the piece travels as it goes in.
pub fn Frame.put_back(edit self, name: Name, direction: Direction, orientation: Orientation) {
  // **Return.** A piece goes back exactly when it fits, and all the others could still follow it.
  claim if has_clear_way_back(old self) {
    succeeds == can_go_back(old self, name, direction, orientation)
  }

  // An older repair has a laxer rule.
  claim succeeds
    == can_go_back_excused(old self, name, direction, orientation, (old self).excused())

  @check_return(name, direction, orientation)
  shut_out = @unexcused_shut_out(name, @shut_out_by(name))
  if not shut_out.is_empty() { fail Refusal.blocked(name, shut_out) }
  @put_back_in_turn(name, direction, orientation)
  proof blocking.same_pieces(others_due(old self, name), names_due(self))
}

// The same without the search, for a caller that already has an order for all the pieces.
pub fn Frame.put_back_in_turn(
  edit self,
  name: Name,
  direction: Direction,
  orientation: Orientation,
) {
  proved require not has_way_back_by_older_rules(self) or leaves_some_way_back(self, name)
  claim succeeds
    == (is_ready(old self, name, orientation)
      and can_enter_excused(old self, name, opposite(direction)))
  claim if succeeds { not @out.has(name) }
  claim if succeeds and has_clear_way_back(old self) {
    is_clear(old self, name, opposite(direction))
  }

  claim every other: Name { other == name or @out.get(other) == (old @out).get(other) }
  claim if fails { identical(self, old self) }

  // Fitting a replacement goes on record, with where the old piece is.
  claim if succeeds and (old @out).get(name) is some(removal) {
    if removal.replacement is some(new) {
      @repairs
        == old @repairs + [Repair { piece: name, label: new.label, old_piece_at: removal.place }]
    } else {
      @repairs == old @repairs
    }
  }

  @check_return(name, direction, orientation)
  proof has_a_clear_path(self, name)
  removal = @out[name]
  if removal.replacement is some(new) {
    @repairs.push(Repair { piece: name, label: new.label, old_piece_at: removal.place })
  }

  @out.retain((other, _) => other != name)
  proof blocking.same_pieces(others_due(old self, name), names_due(self))
}

fn Frame.check_return(self, name: Name, direction: Direction, orientation: Orientation) {
  claim succeeds
    == (is_ready(self, name, orientation) and can_enter_excused(self, name, opposite(direction)))

  @check_mode(:reassembly)
  surveyed = @survey.piece(name).orientation
  if not @out.has(name) { fail Refusal.in_place(name) }
  @check_not_set_aside(name)
  if orientation != surveyed { fail Refusal.wrong_way_round(name, surveyed) }
  on_the_way = @unexcused_entry(name, direction, @entry_obstacles(name, direction))
  obstacles = on_the_way + @support_obstacles(name)
  if not obstacles.is_empty() { fail Refusal.blocked(name, obstacles) }
}

// A piece can slide in along any path that it could slide out by.
pub fn Frame.entry_obstacles(self, name: Name, direction: Direction) -> List<Obstacle> {
  claim succeeds == @survey.pieces.has(name)
  claim if succeeds {
    result.is_empty() == can_enter(self, name, opposite(direction))
  }

  @slide_obstacles(name, opposite(direction)).map(obstacle => obstacle.reversed())
}

// The pieces that could never go back if this one did.
pub fn Frame.shut_out_by(self, name: Name) -> List<Obstacle> {
  claim result.is_empty() == leaves_a_way_back(self, name)

  stuck = interlock.stuck_among(@survey, @set_aside(), @due_besides(name))
  stuck.map(other => Obstacle.shuts_out(other))
}

fn Frame.due_besides(self, name: Name) -> List<Name> { @due_back().filter(other => other != name) }

// **No dead end.** While anything is due back, `put_back` accepts some piece. If that's a timber,
// it may first need props, which `set_prop` always accepts. Once nothing is, `lower` is accepted.
// `excused` is what `Frame.excused` returns, which is claimed to be enough.
pub proof fn some_piece_can_return(frame: Frame, excused: [Name]) {
  require can_come_apart(rules_for(frame, excused), names_due(frame))
  require not is_none_due(frame)
  claim any name, _ in frame.out { can_go_next(frame, excused, name) }

  rules = rules_for(frame, excused)
  prove every order: Order {
    if is_order_for(rules, order, names_due(frame)) {
      order.names.last() is some(name) and frame.out.has(name) and can_go_next(frame, excused, name)
    }
  } by {
    last_out_can_return(frame, excused, order)
  }
}
