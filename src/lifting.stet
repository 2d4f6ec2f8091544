// What goes up with a piece that's jacked.
import ./blocking { Block, joint_makes, joints_make }
import ./names { Name, names_in }
import ./survey { Survey }

// Whether `other`, if it's in place, has to go up when `rising` does. It may be the ground.
pub spec fn lifts(survey: Survey, rising: Name, other: Name) -> Bool {
  bears(survey, rising, other)
    or (survey.pieces.get(rising)?.kind == :peg and bears(survey, other, rising))
    or joints_make(survey.joints, Block { piece: rising, direction: :up, blocker: other })
}

// Whether `other` rests on the support, or is a peg through it.
spec fn bears(survey: Survey, support: Name, other: Name) -> Bool {
  survey.pieces.get(other) is some(piece) and piece.supports.has(support)
}

// Each thing that might rise, with one that it would lift.
pub fn links(survey: Survey) -> List<(Name, Name)> {
  claim every rising: Name {
    every other: Name { result.has((rising, other)) == lifts(survey, rising, other) }
  }

  var found = List<(Name, Name)>()
  for at, joint in survey.joints {
    invariant every rising: Name {
      every other: Name {
        found.has((rising, other)) == any done in survey.joints[..at] {
          joint_makes(done, Block { piece: rising, direction: :up, blocker: other })
        }
      }
    }

    if not joint.lets_slide(joint.first, :up) { found.push((joint.first, joint.second)) }
    if not joint.lets_slide(joint.second, :up) { found.push((joint.second, joint.first)) }
  }

  spec jointed = found
  for name, piece in survey.pieces {
    invariant every rising: Name {
      every other: Name {
        found.has((rising, other))
          == (jointed.has((rising, other))
            or (not _rest.has(other) and bears(survey, rising, other))
            or (not _rest.has(rising)
              and survey.pieces.get(rising)?.kind == :peg
              and bears(survey, other, rising)))
      }
    }

    found.append(piece.supports.map(support => (support, name)))
    if piece.kind is :peg { found.append(piece.supports.map(support => (name, support))) }
  }

  found
}

// Whatever one of the `group` lifts is in it too, or is `out`.
pub spec fn lifts_no_more(survey: Survey, group: Set<Name>, out: [Name]) -> Bool {
  every name in group { leaves_none_behind(survey, group, out, name) }
}

// The same of one piece.
pub spec fn leaves_none_behind(survey: Survey, group: Set<Name>, out: [Name], name: Name) -> Bool {
  every other: Name {
    not lifts(survey, name, other) or group.has(other) or out.has(other)
  }
}

// A raised piece, and something that should have gone up with it but didn't.
pub fn torn_link(survey: Survey, raised: Set<Name>, out: Set<Name>) -> (Name, Name)? {
  claim (result is none) == lifts_no_more(survey, raised, names_in(out))

  if raised.is_empty() { return none }
  for (name, other) in links(survey) {
    if raised.has(name) and not raised.has(other) and not out.has(other) { return (name, other) }
  }

  none
}

// The same links, by the thing that rises. It's slow to make, so a row of JACKs shares one.
pub type Index = Map<Name, List<Name>>

pub spec fn is_index_of(index: Index, survey: Survey) -> Bool {
  every rising: Name {
    every other: Name {
      (index.get(rising) is some(lifted) and lifted.has(other)) == lifts(survey, rising, other)
    }
  }
}

pub fn index_of(survey: Survey) -> Index {
  claim is_index_of(result, survey)

  pairs = links(survey)
  var index = Map<Name, List<Name>>()
  for at, (piece, load) in pairs {
    invariant every rising: Name {
      every other: Name {
        (index.get(rising) is some(lifted) and lifted.has(other))
          == pairs[..at].has((rising, other))
      }
    }

    index.get_or_insert(piece, []).push(load)
  }

  index
}
