// Putting a piece back.
part of frame

// `direction` is the way that the piece travels as it goes in.
pub fn Frame.put_back(edit self, name: Name, direction: Direction, orientation: Orientation) {
  // **Return.** A piece goes back exactly when it fits, and all the others could still follow it.
  claim if has_clear_way_back(old self) {
    succeeds
      == (fits(old self, name, direction, orientation) and leaves_a_way_back(old self, [], name))
  }

  // In an older repair, they may still use the excuses that they had.
  claim succeeds
    == (fits(old self, name, direction, orientation)
      and leaves_a_way_back(old self, (old self).excused(), name))

  @check_return(name, direction, orientation)
  shut_out = @shut_out_by(name)
  if not shut_out.is_empty() { fail Refusal.blocked(name, shut_out) }
  @put_back_in_turn(name, direction, orientation)
  proof blocking.same_pieces(others_due(old self, name), names_due(self))
}

// The same without the search, for a caller that already has an order for all the pieces.
pub fn Frame.put_back_in_turn(
  edit self,
  name: Name,
  direction: Direction,
  orientation: Orientation,
) {
  proved require not has_way_back_by_older_rules(self)
    or can_come_apart(all_excused(@survey, names_set_aside(self)), others_due(self, name))
  claim succeeds == fits(old self, name, direction, orientation)
  claim if succeeds { not @out.has(name) }
  claim if succeeds and has_clear_way_back(old self) {
    is_clear(old self, name, opposite(direction))
  }

  claim every other: Name { other == name or @out.get(other) == (old @out).get(other) }
  claim if fails { identical(self, old self) }

  // Fitting a replacement goes on record, with where the old piece is.
  claim if succeeds and (old @out).get(name) is some(removal) {
    if removal.replacement is some(new) {
      @repairs
        == old @repairs + [Repair { piece: name, label: new.label, old_piece_at: removal.place }]
    } else {
      @repairs == old @repairs
    }
  }

  @check_return(name, direction, orientation)
  proof has_a_clear_path(self, name)
  removal = @out[name]
  if removal.replacement is some(new) {
    @repairs.push(Repair { piece: name, label: new.label, old_piece_at: removal.place })
  }

  @out.retain((other, _) => other != name)
  proof blocking.same_pieces(others_due(old self, name), names_due(self))
}

fn Frame.check_return(self, name: Name, direction: Direction, orientation: Orientation) {
  @check_mode(:reassembly)
  surveyed = @survey.piece(name).orientation
  if not @out.has(name) { fail Refusal.in_place(name) }
  @check_not_set_aside(name)
  if orientation != surveyed { fail Refusal.wrong_way_round(name, surveyed) }
  obstacles = @entry_obstacles(name, direction) + @support_obstacles(name)
  if not obstacles.is_empty() { fail Refusal.blocked(name, obstacles) }
}

// A piece can slide in along any path that it could slide out by.
pub fn Frame.entry_obstacles(self, name: Name, direction: Direction) -> List<Obstacle> {
  claim succeeds == @survey.pieces.has(name)
  claim if succeeds {
    result.is_empty() == can_enter_along(self, name, opposite(direction))
  }

  path = opposite(direction)
  var found = @slide_obstacles(name, path)
  if not found.is_empty() and @is_forced_along(name, path) { found = @fit_obstacles(name, path) }
  found.map(obstacle => obstacle.reversed())
}

// An older version may have left a piece with no clear path. It then goes back by the one that it
// came out by, or if a joint has closed that since, by another.
fn Frame.is_forced_along(self, name: Name, path: Direction) -> Bool {
  removal = @out.get(name) else return false
  not @has_clear_path(name)
    and (path == removal.direction or not @fit_obstacles(name, removal.direction).is_empty())
}

fn Frame.has_clear_path(self, name: Name) -> Bool {
  claim succeeds == @survey.pieces.has(name)
  claim if succeeds { result == not is_cornered(self, name) }

  for way in Direction.all {
    if @slide_obstacles(name, way).is_empty() { return true }
  }

  false
}

// The pieces that could never go back if this one did, or would newly need an excuse.
pub fn Frame.shut_out_by(self, name: Name) -> List<Obstacle> {
  claim result.is_empty() == leaves_a_way_back(self, @excused(), name) by {
    excuses_keep_a_way_back(self, @excused(), name)
  }

  claim if has_clear_way_back(self) { result.is_empty() == leaves_a_way_back(self, [], name) }
  claim if result.is_empty() {
    can_come_apart(all_excused(@survey, names_set_aside(self)), others_due(self, name))
  }

  (set_aside, others) = (@set_aside(), @due_back().filter(other => other != name))
  var stuck = interlock.stuck_among(@survey, set_aside, others, excused: [])
  if not stuck.is_empty() {
    stuck = interlock.stuck_among(@survey, set_aside, others, @excused())
  }

  stuck.map(other => Obstacle.shuts_out(other))
}

// The pieces that will have to go back through what they rest on or carry.
pub fn Frame.excused(self) -> List<Name> {
  claim if has_clear_way_back(self) { result.is_empty() }
  claim if has_way_back_by_older_rules(self) {
    can_come_apart(rules_for(self, result), names_due(self))
  }

  excuses.needed(@survey, @set_aside(), @due_back())
}

// **No dead end.** While anything is due back, `put_back` accepts some piece. If that's a timber,
// it may first need props, which `set_prop` always accepts. Once nothing is, `lower` is accepted.
// `excused` is what `Frame.excused` returns, which is claimed to be enough.
pub proof fn some_piece_can_return(frame: Frame, excused: [Name]) {
  require can_come_apart(rules_for(frame, excused), names_due(frame))
  require not is_none_due(frame)
  claim any name, _ in frame.out { can_go_next(frame, excused, name) }

  rules = rules_for(frame, excused)
  prove every order: Order {
    if is_order_for(rules, order, names_due(frame)) {
      order.names.last() is some(name) and frame.out.has(name) and can_go_next(frame, excused, name)
    }
  } by {
    last_out_can_return(frame, excused, order)
  }
}
