// Older versions let a piece come out through what it rests on or carries, so a repair that one of
// them left under way may have no clear way back. That's an *older repair*. Its returns meet the
// same obstacles as any other's, and are excused from just those that they can't avoid.
part of frame

// What's left of a piece's `entry_obstacles`. One that's forced along a path meets only its joints.
pub fn Frame.unexcused_entry(
  self,
  name: Name,
  direction: Direction,
  take obstacles: List<Obstacle>,
) -> List<Obstacle> {
  proved require obstacles.is_empty() == can_enter(self, name, opposite(direction))
  claim succeeds and result.is_empty() == can_enter_excused(self, name, opposite(direction))
  claim if has_clear_way_back(self) and is_due(self, name) {
    succeeds and result == old obstacles
  } by {
    has_a_clear_path(self, name)
  }

  path = opposite(direction)
  if obstacles.is_empty() or not @is_forced_along(name, path) { return obstacles }
  @fit_obstacles(name, path).map(obstacle => obstacle.reversed())
}

// What's left of the pieces that a return would shut out, if they use the excuses that they have.
// Finding those takes a search and trying them takes another, which is why this comes second: a
// return that shuts no piece out needs neither.
pub fn Frame.unexcused_shut_out(
  self,
  name: Name,
  take obstacles: List<Obstacle>,
) -> List<Obstacle> {
  proved require obstacles.is_empty() == leaves_a_way_back(self, name)
  claim result.is_empty() == leaves_way_with_excuses(self, name, @excused()) by {
    excuses_keep_a_way_back(self, @excused(), name)
  }

  claim if result.is_empty() { leaves_some_way_back(self, name) }
  claim if has_clear_way_back(self) { result == old obstacles }

  if obstacles.is_empty() { return obstacles }
  excused = @excused()
  if excused.is_empty() { return obstacles }
  stuck = interlock.stuck_among(@survey, @set_aside(), @due_besides(name), excused)
  stuck.map(other => Obstacle.shuts_out(other))
}

// The pieces that will have to go back through what they rest on or carry.
pub fn Frame.excused(self) -> List<Name> {
  claim if has_clear_way_back(self) { result.is_empty() }
  claim if has_way_back_by_older_rules(self) {
    can_come_apart(rules_for(self, result), names_due(self))
  }

  excuses.needed(@survey, @set_aside(), @due_back())
}

// A piece with no clear path goes back by the one that it came out by, or if a joint has closed
// that since, by another.
fn Frame.is_forced_along(self, name: Name, path: Direction) -> Bool {
  claim succeeds and result == is_forced_along(self, name, path)

  removal = @out.get(name) else return false
  not @has_clear_path(name)
    and (path == removal.direction or not @fit_obstacles(name, removal.direction).is_empty())
}

fn Frame.has_clear_path(self, name: Name) -> Bool {
  claim succeeds == @survey.pieces.has(name)
  claim if succeeds { result == not is_cornered(self, name) }

  for way in Direction.all {
    if @slide_obstacles(name, way).is_empty() { return true }
  }

  false
}
