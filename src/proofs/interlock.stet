// Terms and lemmas for the proof that an interlock's search is exact.
part of interlock

// Whether the block is among the links.
spec fn Interlock.has(self, block: Block) -> Bool {
  @ids.get(block.piece) is some(piece)
    and @ids.get(block.blocker) is some(blocker)
    and @blockers.get(way_of(piece, block.direction)) is some(ids)
    and ids.has(blocker)
}

// How many of these blockers are still in place.
spec fn count_left(ids: [Id], names: [Name], taken_out: [Name]) -> Int {
  ids.count(id => not (names.get(id) is some(name) and taken_out.has(name)))
}

// A count of 0 means just what the survey means by free.
pub proof fn open_is_free(
  sweep: Sweep,
  interlock: Interlock,
  rules: Rules,
  piece: Id,
  direction: Direction,
) {
  require sweep.follows(interlock), interlock.describes(rules)
  require piece < interlock.names.size - 1, not sweep.taken_out.has(interlock.names[piece])
  claim sweep.is_open(piece, direction)
    == is_free(rules, sweep.taken_out, interlock.names[piece], direction)

  spec ids = interlock.blockers[way_of(piece, direction)]
  prove (count_left(ids, interlock.names, sweep.taken_out) == 0)
    == every id in ids { sweep.taken_out.has(interlock.names[id]) }
}

// Whether it has taken out just these pieces, each when it was free.
spec fn Sweep.has_dismantled(self, interlock: Interlock, pieces: BitSet) -> Bool {
  every id, name in interlock.names { @taken_out.has(name) == pieces.has(id) }
    and every rules: Rules {
      not interlock.describes(rules) or is_dismantling(rules, @taken_out)
    }
}

// Whether each allowed piece that's left has a blocker left in every direction.
spec fn Interlock.leaves_none_free(self, allowed: BitSet, removed: BitSet) -> Bool {
  every way, ids in @blockers {
    removed.has(piece_of(way))
      or not allowed.has(piece_of(way))
      or any id in ids { not removed.has(id) }
  }
}

// Taking any free piece at each turn gets as far as any order could.
proof fn takes_all_of(
  interlock: Interlock,
  rules: Rules,
  allowed: BitSet,
  removed: BitSet,
  order: [Name],
) {
  require interlock.describes(rules), interlock.leaves_none_free(allowed, removed)
  require is_dismantling(rules, order)
  require every id, name in interlock.names { allowed.has(id) or not order.has(name) }
  claim every id, name in interlock.names { removed.has(id) or not order.has(name) }

  if order.last() is some(last) {
    earlier = order[..order.size - 1]
    takes_all_of(interlock, rules, allowed, removed, earlier)
    piece = interlock.ids[last]
    prove every direction: Direction {
      if is_free(rules, earlier, last, direction) { removed.has(piece) }
    } by {
      ids = interlock.blockers[way_of(piece, direction)]
      prove every id in ids {
        interlock.has(Block { piece: last, direction, blocker: interlock.names[id] })
      }
    }
  }
}
