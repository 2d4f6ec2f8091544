// Taking a piece out, and recording where it's kept.
part of frame

pub fn Frame.remove(edit self, name: Name, direction: Direction, place: Place) {
  // **Removal.** A piece comes out exactly when nothing holds it or depends on it.
  claim succeeds == can_come_out(old self, name, direction)
  claim if succeeds { @out.get(name) == Removal { direction, place } }
  claim every other: Name { other == name or @out.get(other) == (old @out).get(other) }
  claim if fails { identical(self, old self) }

  @check_mode(:work)
  if @out.has(name) { fail Refusal.already_out(name) }
  @check_not_set_aside(name)
  obstacles = @slide_obstacles(name, direction) + @dependent_obstacles(name)
  if not obstacles.is_empty() { fail Refusal.blocked(name, obstacles) }
  @out[name] = Removal { direction, place }
  proof removal_keeps_ways_back(old self, name, direction, self)
}

pub fn Frame.move_in_storage(edit self, name: Name, place: Place) {
  _ = @survey.piece(name)
  edit removal = @out.get(name) else fail Refusal.in_place(name)
  removal.place = place
}
