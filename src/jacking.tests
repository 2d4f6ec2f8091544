import ./helpers { loose_timbers, porch_after }

// The stages that reach the damaged piece, with a bar between them.
fn found(frame: Frame) -> Text? {
  interlock = Interlock(frame.survey, frame.out.keys())
  target = interlock.id(frame.damaged else panic("a piece is damaged"))
  Stages { before, jacked, after } =
    try stages(frame, interlock, target, interlock.needed_for(target))
  [before, jacked, after].map(ids => ids.map(id => interlock.names[id]).join(" ")).join(" | ")
}

test "the beam is jacked off the post, and not the other post with it" {
  expect found(porch_after([])) == "pin | beam | left"
  expect found(porch_after(["WORK", "REMOVE pin south to tray"])) == " | beam | left"
}

test "jacks don't help with a piece that's free, or that the ground and its pegs hold" {
  expect found(porch_after(["DAMAGED strut"])) is none
  expect found(porch_after(["JOINT pin ground up"])) is none
}

test "loads that don't lift each other get a JACK each, and one that's lifted gets none" {
  frame = loose_timbers(
    ["cap", "sill"],
    [
      "TIMBER a head up mark south on sill",
      "TIMBER b head up mark south on sill",
      "AMEND TIMBER cap head east mark up on b",
      "JOINT sill ground up",
      "DAMAGED sill",
    ],
  )
  expect found(frame) == " | a b | sill"
}

test "a peg that a plain plan leaves alone is drawn, if that lets a timber rise" {
  frame = loose_timbers(
    ["post", "wall"],
    [
      "TIMBER beam head east mark up on post",
      "TIMBER rafter head north mark up on beam",
      "PEG pin head south mark up through rafter wall",
      "JOINT post ground up",
      "JOINT wall ground east",
      "DAMAGED post",
    ],
  )
  expect found(frame) == "pin | beam | post"
}

test "a timber that the ground keeps from rising comes out instead" {
  expect found(porch_after(["JOINT strut ground up", "JOINT beam ground east"])) is none
  frame = porch_after(["UNJOINT strut beam", "JOINT strut ground east"])
  expect found(frame) == "strut pin | beam | left"
}

test "a support of the raised work waits until after the jack, which saves a prop" {
  frame = porch_after([
    "TIMBER brace head up mark south on ground",
    "AMEND TIMBER beam head east mark up on left right brace",
    "JOINT brace ground east",
    "JOINT brace left except down",
  ])
  expect found(frame) == "pin | beam | left brace"
}
