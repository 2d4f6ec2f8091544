// Picks the pieces of an older repair that are excused: they may go back through what they rest on
// or carry (see frame/older.stet). Nothing is saved about them.
import bitset { BitSet }
import ./blocking { all_excused, can_come_apart, none_excused, Rules }
import ./interlock { Id, Interlock, stuck_among }
import ./names { Name }
import ./survey { Survey }

// Enough excuses for the pieces that are out to go back. `out` has them in the order that they
// left, and those that are `absent` stay out of their way.
pub fn needed(survey: Survey, absent: [Name], out: [Name]) -> List<Name> {
  claim if can_come_apart(none_excused(survey, absent), out) { result.is_empty() }
  claim if can_come_apart(all_excused(survey, absent), out) {
    can_come_apart(Rules { survey, absent, excused: result }, out)
  }

  if stuck_among(survey, absent, out).is_empty() { return [] }

  // The search isn't proved, so its answer is checked.
  excused = choose(survey, absent, out)
  if stuck_among(survey, absent, out, excused).is_empty() { excused } else { survey.pieces.keys() }
}

// The pieces that couldn't go back if the survey were `corrected`, or would newly need an excuse.
pub fn stranded(survey: Survey, corrected: Survey, absent: [Name], out: [Name]) -> List<Name> {
  claim result.is_empty() == can_come_apart(
    Rules { survey: corrected, absent, excused: needed(survey, absent, out) },
    out,
  )
  claim if can_come_apart(none_excused(survey, absent), out) {
    result.is_empty() == can_come_apart(none_excused(corrected, absent), out)
  }

  claim if result.is_empty() { can_come_apart(all_excused(corrected, absent), out) }

  proof blocking.nothing_to_take_out()
  spec excused = Rules { survey: corrected, absent, excused: needed(survey, absent, out) }
  proof blocking.more_excuses(excused, all_excused(corrected, absent), out)
  if out.is_empty() or stuck_among(corrected, absent, out).is_empty() { return [] }
  stuck_among(corrected, absent, out, needed(survey, absent, out))
}

// No piece could be left out of the result, though another set may be smaller. Of all such sets,
// it's the one that keeps to the pieces that left earliest. So a return that it allows changes it
// by just that piece, and a guide that's made from it holds to the end.
fn choose(survey: Survey, absent: [Name], out: [Name]) -> List<Name> {
  strict = Interlock(survey, absent)
  lax = Interlock(survey, absent, excused: out)
  pieces = out.map(name => strict.id(name))
  var excused = cornered(strict, pieces)
  while last_excuse(strict, lax, pieces, excused) is some(piece) { excused.add(piece) }
  excused.list().map(id => strict.names[id])
}

// The pieces that have no clear way even with all the others out. Each would be found in the end,
// but at the cost of a search.
fn cornered(strict: Interlock, pieces: [Id]) -> BitSet {
  var sweep = strict.sweep()
  for piece in pieces { sweep.take_out(strict, piece) }
  BitSet.of(pieces.filter(piece => not sweep.has_open_way(piece)))
}

// Excuses more of the pieces, in order, until they can all come out. Returns the last that it had
// to, which can't be done without.
fn last_excuse(strict: Interlock, lax: Interlock, pieces: [Id], given: BitSet) -> Id? {
  var strict_sweep = strict.sweep(), lax_sweep = lax.sweep(), left = BitSet.of(pieces)
  var excused = copy given, ready = List<Id>(), last: Id? = none
  for candidate in pieces {
    loop {
      ready.append(strict_sweep.take_opened())
      ready.append(lax_sweep.take_opened().filter(id => excused.has(id)))
      piece = ready.pop() else break
      if not left.remove(piece) { continue }
      strict_sweep.take_out(strict, piece)
      lax_sweep.take_out(lax, piece)
    }

    if left.is_empty() { break }
    if not excused.add(candidate) { continue }
    if lax_sweep.has_open_way(candidate) { ready.push(candidate) }
    last = candidate
  }

  last
}
