import ./helpers { gate, loose_timbers }
import ./frame { Frame }

fn needed(frame: Frame, target: Name, absent: [Name] = []) -> List<Name>? {
  interlock = Interlock(frame.survey, absent)
  (try interlock.needed_for(interlock.id(target))).list().map(id => interlock.names[id])
}

test "a beam needs its peg and its cap out, unless they're away already" {
  expect needed(gate(), "beam") == ["beam", "cap", "pin"]
  expect needed(gate(), "beam", absent: ["pin"]) == ["beam", "cap"]
  expect needed(gate(), "strut") == ["strut"]
}

test "a piece is stuck only behind those that are neither absent nor coming out with it" {
  survey = gate().survey
  expect stuck_among(survey, absent: [], pieces: ["beam", "pin"]) == ["beam"]
  expect stuck_among(survey, absent: ["cap"], pieces: ["beam", "pin"]).is_empty()
}

test "two pegs are drawn sooner than one timber is disturbed" {
  frame = loose_timbers(
    ["beam", "wall", "block"],
    [
      "PEG p head up mark south through wall",
      "PEG q head up mark south through wall",
      "JOINT beam ground east west",
      "JOINT beam block except east",
      "JOINT beam p except west",
      "JOINT beam q except west",
    ],
  )
  expect needed(frame, "beam") == ["beam", "p", "q"]
}

test "between two routes that disturb as many timbers, the one with fewer pegs is taken" {
  frame = loose_timbers(
    ["beam", "wall"],
    [
      "PEG p head up mark south through wall",
      "PEG q head up mark south through wall",
      "PEG r head up mark south through wall",
      "JOINT beam ground east west",
      "JOINT beam p except east",
      "JOINT beam q except east",
      "JOINT beam r except west",
    ],
  )
  expect needed(frame, "beam") == ["beam", "r"]
}

test "when either a timber or a peg could be left in, it's the timber" {
  // `left` is quickest freed by drawing `p`, and `right` by lifting `block`. Either of those also
  // frees the other, with the help of what has to come out for the beam anyway.
  frame = loose_timbers(
    ["beam", "left", "right", "block", "a", "b", "wall"],
    [
      "PEG p head up mark south through wall",
      "JOINT beam ground up",
      "JOINT beam left except up",
      "JOINT beam right except up",
      "JOINT beam a except up",
      "JOINT beam b except up",
      "JOINT left ground east west",
      "JOINT left p except east",
      "JOINT left block except west",
      "JOINT right ground east west",
      "JOINT right block except east",
      "JOINT right p except west",
      "JOINT right a except west",
      "JOINT right b except west",
    ],
  )
  expect needed(frame, "beam") == ["beam", "left", "right", "a", "b", "p"]
}

test "a removal is dropped when the others have made it needless" {
  // Alone, `left` is quickest freed by taking out `spare`. But `a` and `b` go anyway for `right`.
  frame = loose_timbers(
    ["beam", "left", "right", "spare", "a", "b"],
    [
      "JOINT beam ground up",
      "JOINT beam left except up",
      "JOINT beam right except up",
      "JOINT left ground east west",
      "JOINT left spare except east",
      "JOINT left a except west",
      "JOINT left b except west",
      "JOINT right ground north",
      "JOINT right a except north",
      "JOINT right b except north",
    ],
  )
  expect needed(frame, "beam") == ["beam", "left", "right", "a", "b"]
}

test "timbers that hold each other can never come out" {
  frame = loose_timbers(["a", "b"], ["JOINT a ground up", "JOINT b ground up", "JOINT a b north"])
  expect needed(frame, "a") is none

  interlock = Interlock(frame.survey, [])
  lasting = interlock.lasting_blockers(interlock.id("a"))
  expect lasting[0] == (:up, ["b"]) and lasting[2] == (:north, ["ground"])
}
