import ./helpers {
  gate, gate_after, loose_timbers, opened_gate, pair_after, porch_after, raised_porch, send,
  send_all,
}

test "a plan lists the removals and props, and carries on from the work so far" {
  var frame = gate()
  expect send(edit frame, "PLAN") == "ERR missing: no piece has been named as DAMAGED"
  expect send(edit frame, "DAMAGED roof").starts_with("ERR missing")
  expect send(edit frame, "DAMAGED beam") == "OK beam is the damaged piece"
  expect send(edit frame, "PLAN") == """
    OK remove 2 timbers and 1 peg, and set 1 prop
      WORK
      REMOVE cap up
      REMOVE pin south
      PROP strut for beam
      REMOVE beam up
    """

  send_all(edit frame, ["WORK", "REMOVE strut up to yard", "REMOVE pin south to tray"])
  expect send(edit frame, "PLAN")
    == "OK remove 2 timbers and 0 pegs, and set 0 props\n  REMOVE cap up\n  REMOVE beam up"
  send_all(edit frame, ["REMOVE cap up to yard", "REMOVE beam up to shop"])
  expect send(edit frame, "PLAN") == "ERR out: beam is already out"
}

test "a plan or a guide begins by changing the mode, if it has to" {
  var frame = gate_after(["DAMAGED strut"])
  summary = "OK remove 1 timber and 0 pegs, and set 0 props"
  expect send(edit frame, "PLAN") == "{summary}\n  WORK\n  REMOVE strut up"
  send_all(edit frame, ["WORK"])
  expect send(edit frame, "PLAN") == "{summary}\n  REMOVE strut up"
  expect send(edit frame, "GUIDE") == "OK return 0 pieces\n  REASSEMBLE\n  FINISH"
  send_all(edit frame, ["REASSEMBLE"])
  expect send(edit frame, "PLAN") == "{summary}\n  WORK\n  REMOVE strut up"
  expect send(edit frame, "GUIDE") == "OK return 0 pieces\n  FINISH"
}

test "a plan lifts a piece if it can, and lowers it only if no other way is open" {
  sideways = each("north", "south", "east", "west")
  for (open, chosen) in [
    ("down {sideways} up", "up"),
    ("down {sideways}", "{sideways}"),
    ("down", "down"),
  ] {
    var frame = loose_timbers(["sill"], ["JOINT sill ground {open}", "DAMAGED sill"])
    expect send(edit frame, "PLAN").ends_with("\n  REMOVE sill {chosen}")
  }
}

test "a plan lowers a post into the ground only if a joint allows that" {
  var frame = pair_after(["JOINT beam post up", "DAMAGED post"])
  expect send(edit frame, "PLAN") == """
    OK remove 2 timbers and 0 pegs, and set 0 props
      WORK
      REMOVE beam up
      REMOVE post up
    """

  send_all(edit frame, ["JOINT post ground down"])
  expect send(edit frame, "PLAN")
    .ends_with("1 prop\n  WORK\n  PROP beam for post\n  REMOVE post down")
}

test "a beam goes neither through the strut that's propped on it, nor through its post" {
  var frame = pair_after(["TIMBER strut head up mark south on beam", "DAMAGED beam"])
  expect send(edit frame, "PLAN")
    .ends_with("1 prop\n  WORK\n  PROP strut for beam\n  REMOVE beam north")
  expect not send(edit frame, "SHOW beam").contains("JOINT")

  send_all(edit frame, ["WORK", "PROP strut for beam"])
  expect send(edit frame, "REMOVE beam up to yard")
    == "ERR blocked: beam can't move\n  it would pass through strut, which rests on it"
  expect send(edit frame, "REMOVE beam down to yard")
    == "ERR blocked: beam can't move\n  it would pass through post, which it rests on"
  expect send(edit frame, "PLAN").ends_with("0 props\n  REMOVE beam north")

  send_all(edit frame, ["REMOVE beam north to yard"])
  guide = """
    OK return 1 piece
      REASSEMBLE
      # fetch beam from yard
      RETURN beam south head east mark up
      UNPROP strut for beam
      FINISH
    """
  expect send(edit frame, "GUIDE") == guide
  send_all(edit frame, ["REASSEMBLE"])
  expect send(edit frame, "GUIDE") == guide.replace("  REASSEMBLE\n", "")
  expect send(edit frame, "RETURN beam down head east mark up")
    == "ERR blocked: beam can't move\n  it would pass through strut, which rests on it"
}

test "a prop that's already set isn't proposed again" {
  var frame = gate_after(["DAMAGED beam", "WORK", "PROP strut for beam"])
  expect not send(edit frame, "PLAN").contains("PROP")
}

test "a load that has to come out anyway goes before its support, to save a prop" {
  var frame = loose_timbers(
    ["beam", "lower"],
    [
      "TIMBER upper head east mark up on lower",
      "JOINT beam ground up",
      "JOINT beam lower except up",
      "JOINT beam upper except up",
      "DAMAGED beam",
    ],
  )
  expect send(edit frame, "PLAN")
    .ends_with("  REMOVE upper up\n  REMOVE lower up\n  REMOVE beam up")
}

test "a stack that has to come out goes from the top down, and needs no prop" {
  var frame = loose_timbers(
    ["beam", "low"],
    [
      "TIMBER middle head east mark up on low",
      "TIMBER top head east mark up on middle",
      "JOINT beam ground up",
      "JOINT beam low except up",
      "JOINT beam middle except up",
      "JOINT beam top except up",
      "DAMAGED beam",
    ],
  )
  expect send(edit frame, "PLAN").ends_with(
    "0 props\n  WORK\n  REMOVE top up\n  REMOVE middle up\n  REMOVE low up\n  REMOVE beam up"
  )
}

test "of two timbers that rest on each other, the one whose load is propped already goes first" {
  var frame = loose_timbers(
    ["beam", "a", "b"],
    [
      "AMEND TIMBER a head east mark up on ground b",
      "AMEND TIMBER b head east mark up on ground a",
      "JOINT beam ground up",
      "JOINT beam a except up",
      "JOINT beam b except up",
      "DAMAGED beam",
      "WORK",
      "PROP a for b",
    ],
  )
  expect send(edit frame, "PLAN")
    .ends_with("0 props\n  REMOVE b north\n  REMOVE a up\n  REMOVE beam up")
}

test "timbers that rest on each other are parted with a prop" {
  var frame = loose_timbers(
    ["a", "b"],
    [
      "AMEND TIMBER a head east mark up on ground b",
      "AMEND TIMBER b head east mark up on ground a",
      "DAMAGED a",
    ],
  )
  expect send(edit frame, "PLAN").ends_with("\n  PROP b for a\n  REMOVE a north")
}

test "a piece that's locked in is told what holds it" {
  var frame = loose_timbers(
    ["a", "b"],
    ["JOINT a ground up east", "JOINT b ground up", "JOINT a b north", "DAMAGED a"],
  )
  expect send(edit frame, "PLAN") == """
    ERR locked: no order of removals frees a; these can never come out
      up: b
      down: b ground
      north: ground
      south: b ground
      east: b
      west: b ground
    """
}

test "a peg that's locked in is told only what holds it toward its head" {
  var frame = loose_timbers(
    ["post"],
    ["PEG pin head down mark south through post", "JOINT pin ground except down", "DAMAGED pin"],
  )
  expect send(edit frame, "PLAN").ends_with("these can never come out\n  down: ground")
}

test "a peg can't be drawn up through the timber that hangs on it, unless a joint allows that" {
  var frame = pair_after([
    "PEG pin head up mark south through post beam",
    "AMEND TIMBER beam head east mark up on pin",
    "DAMAGED pin",
  ])
  expect send(edit frame, "PLAN")
    == "ERR locked: no order of removals frees pin; these can never come out\n  up: beam"

  send_all(edit frame, ["JOINT pin beam up"])
  expect send(edit frame, "PLAN") == """
    OK remove 0 timbers and 1 peg, and set 1 prop
      WORK
      PROP beam for pin
      REMOVE pin up
    """
}

test "erasing the damaged piece leaves none named" {
  var frame = gate_after(["DAMAGED cap", "ERASE cap"])
  expect send(edit frame, "PLAN") == "ERR missing: no piece has been named as DAMAGED"
}

test "the guide says what to fetch, how it goes in and when to strike each prop" {
  var frame = opened_gate()
  send_all(edit frame, ["REPLACE beam with beam-2027 at bench 2"])
  expect send(edit frame, "GUIDE") == """
    OK return 3 pieces
      # fetch beam-2027 from bench 2
      RETURN beam down head east mark up
      UNPROP strut for beam
      # fetch cap from yard
      RETURN cap down head east mark up
      # fetch pin from tray
      RETURN pin north head south mark up
      FINISH
    """

  var whole = gate()
  expect send(edit whole, "GUIDE").starts_with("ERR mode")
}

test "the guide retraces each piece's path, and strikes props that were never needed" {
  var frame = gate_after(["WORK", "PROP cap for east", "REMOVE strut west to yard"])
  expect send(edit frame, "GUIDE") == """
    OK return 1 piece
      REASSEMBLE
      UNPROP cap for east
      # fetch strut from yard
      RETURN strut east head up mark south
      FINISH
    """
}

test "the guide sets a prop again if it was struck and is needed on the way back" {
  var frame = loose_timbers(
    ["post"],
    [
      "TIMBER rail head east mark up on post",
      "JOINT rail ground up",
      "JOINT rail post north",
      "WORK",
      "PROP rail for post",
      "REMOVE post south to yard",
      "REMOVE rail up to yard",
      "UNPROP rail for post",
    ],
  )
  expect send(edit frame, "GUIDE") == """
    OK return 2 pieces
      REASSEMBLE
      PROP rail for post
      # fetch rail from yard
      RETURN rail down head east mark up
      # fetch post from yard
      RETURN post north head up mark south
      UNPROP rail for post
      FINISH
    """
}

test "the guide retraces the dismantling after an idle prop has been struck" {
  var frame = loose_timbers(
    ["post"],
    [
      "TIMBER rail head east mark up on post",
      "JOINT rail post up east",
      "WORK",
      "PROP rail for post",
      "REMOVE post west to yard",
      "REMOVE rail north to yard",
      "UNPROP rail for post",
    ],
  )
  expect send(edit frame, "GUIDE") == """
    OK return 2 pieces
      REASSEMBLE
      PROP rail for post
      # fetch rail from yard
      RETURN rail south head east mark up
      # fetch post from yard
      RETURN post east head up mark south
      UNPROP rail for post
      FINISH
    """
}

// ## Raised work

test "a plan goes on from raised work, unless the damaged piece is part of that" {
  var frame = raised_porch([])
  plan = each("PLAN", "PLAN JACK")
  expect send(edit frame, plan)
    == "OK remove 1 timber and 0 pegs, and set 0 props\n  REMOVE left up"
  send_all(edit frame, ["DAMAGED strut"])
  expect send(edit frame, plan) == "ERR raised: strut is raised"
}

test "the guide lowers the work between what came out after the jack and what came out before" {
  var frame = raised_porch(["REMOVE left up to yard", "REPLACE left with new-left at bench"])
  expect send(edit frame, "GUIDE") == """
    OK return 2 pieces
      REASSEMBLE
      # fetch new-left from bench
      RETURN left down head up mark south
      LOWER
      # fetch pin from tray
      RETURN pin north head south mark up
      FINISH
    """
}

test "the guide strikes the props under raised work only once that's down" {
  var frame = porch_after(["WORK", "REMOVE pin south to tray", "PROP beam for left"])
  send_all(edit frame, ["JACK beam", "REMOVE left up to yard"])
  expect send(edit frame, "GUIDE").contains("mark south\n  LOWER\n  UNPROP beam for left\n")
}

const porch_steps = """
  WORK
  REMOVE pin south
  # jack beam for left
  # jack beam for right
  JACK beam
  REMOVE left up
  """.replace("\n", "\n  ")

test "PLAN JACK raises the beam that PLAN would take apart" {
  var frame = porch_after([])
  expect send(edit frame, "PLAN").starts_with("OK remove 3 timbers and 1 peg, and set 0 props\n")
  expect send(edit frame, "PLAN JACK")
    == "OK remove 1 timber and 1 peg, set 0 props, and raise 2 pieces on 2 jacks\n  {porch_steps}"
  expect send(edit frame, each("PLAN jack", "PLAN JACK left")) == "ERR usage: PLAN [JACK]"
}

test "PLAN JACK gets past a peg that can never be drawn" {
  var frame = porch_after(["PEG key head south mark up through strut beam", "JOINT key strut up"])
  expect send(edit frame, "PLAN").starts_with("ERR locked:")
  expect send(edit frame, "PLAN JACK")
    == "OK remove 1 timber and 1 peg, set 0 props, and raise 3 pieces on 2 jacks\n  {porch_steps}"
}

test "PLAN JACK takes out a tie that can't rise, and is just PLAN if it needs no jack" {
  var frame = porch_after([
    "TIMBER tie head east mark up on left right",
    "JOINT tie left east west",
    "JOINT tie right east west",
  ])
  expect send(edit frame, "PLAN JACK") == """
    OK remove 2 timbers and 1 peg, set 0 props, and raise 2 pieces on 2 jacks
      WORK
      REMOVE pin south
      REMOVE tie east
      # jack beam for left
      # jack beam for right
      JACK beam
      REMOVE left up
    """

  send_all(edit frame, ["DAMAGED strut"])
  expect send(edit frame, "PLAN JACK")
    == "OK remove 1 timber and 0 pegs, and set 0 props\n  WORK\n  REMOVE strut up"
}

test "after a correction, the guide keeps the paths that it can, even if that changes the order" {
  (joint, way) = each(("JOINT beam post up west", "south"), ("JOINT beam ground up", "down"))
  var frame = pair_after(["WORK", "REMOVE beam north to yard", "REMOVE post east to yard", joint])
  expect send(edit frame, "GUIDE") == """
    OK return 2 pieces
      REASSEMBLE
      PROP beam for post
      # fetch beam from yard
      RETURN beam {way} head east mark up
      # fetch post from yard
      RETURN post west head up mark south
      UNPROP beam for post
      FINISH
    """
}
