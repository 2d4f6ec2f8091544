import ./helpers {
  bay_after, expect_refusals, gate, gate_after, opened_gate, pair_after, porch_after, raised_porch,
  send, send_all,
}

test "reassembly finishes only when every piece is back and every prop is struck" {
  var frame = opened_gate()
  expect send(edit frame, "FINISH") == """
    ERR unfinished: the frame isn't whole yet
      pin is still out
      cap is still out
      beam is still out
      strut is still propped for beam
    """
  for line in [
    "RETURN beam down head east mark up",
    "RETURN pin north head south mark up",
    "RETURN cap down head east mark up",
    "UNPROP strut for beam",
  ] {
    expect_refusals(frame, [("FINISH", "unfinished")])
    send_all(edit frame, [line])
  }

  expect send(edit frame, "FINISH") == "OK the repair is finished, and the frame is whole"
  expect frame == gate()
}

test "each mode takes only its own steps" {
  expect_refusals(gate(), [("REASSEMBLE", "mode"), ("FINISH", "mode")])
  expect_refusals(gate_after(["WORK"]), [("FINISH", "mode")])
  expect_refusals(gate_after(["WORK", "REMOVE cap up to yard"]), [
    ("RETURN cap down head east mark up", "mode"),
  ])
  expect_refusals(opened_gate(), [
    ("REMOVE strut up to yard", "mode"),
    ("RETURN strut down head up mark south", "in"),
    ("RETURN roof down head up mark south", "missing"),
    ("ERASE pin", "mode"),
  ])
}

// ## Raised work

test "raised pieces block nothing and need no prop, but can't be worked on" {
  var frame = raised_porch([])
  expect_refusals(frame, [
    ("REMOVE strut up to yard", "raised"),
    ("PROP beam for left", "raised"),
    ("UNPROP beam for left", "raised"),
  ])
  expect send(edit frame, "REMOVE left north to yard")
    == "ERR blocked: left can't move\n  its joint with ground only lets it go up"
  send_all(edit frame, ["REMOVE left up to yard", "REASSEMBLE"])
  expect_refusals(frame, [("RETURN pin north head south mark up", "raised")])
  send_all(edit frame, ["RETURN left down head up mark south"])
}

test "a raised piece counts as in place, and a piece that's out can't be jacked" {
  var frame = pair_after(["WORK", "JACK beam", "REMOVE post up to yard"])
  expect send(edit frame, "JACK post") == "ERR out: post is already out"
  for line in ["STORE beam at loft", "REPLACE beam with oak at bench", "KEEP beam"] {
    expect send(edit frame, line) == "ERR in: beam is in place"
  }

  expect send(edit frame, "PROP beam for ground") == "ERR raised: beam is raised"
  send_all(edit frame, ["REASSEMBLE"])
  expect_refusals(frame, [("RETURN beam down head east mark up", "in")])
}

test "under raised work too, a piece can't go back if that would shut another out" {
  var frame = porch_after(["JOINT right left except down", "WORK", "REMOVE pin south to tray"])
  send_all(edit frame, [
    "JACK beam",
    "REMOVE right up to yard",
    "REMOVE left up to yard",
    "REASSEMBLE",
  ])
  expect send(edit frame, "RETURN right down head up mark south")
    == "ERR blocked: right can't move\n  left couldn't get back in after it"
  send_all(edit frame, [
    "RETURN left down head up mark south",
    "RETURN right down head up mark south",
  ])
}

test "raised work comes down once what came out under it is back, and before the repair ends" {
  var frame = raised_porch(["REMOVE left up to yard", "REASSEMBLE"])
  expect frame.lower() fails Refusal.too_soon_to_lower(["left"])
  send_all(edit frame, ["RETURN left down head up mark south"])
  expect send(edit frame, "FINISH") == """
    ERR unfinished: the frame isn't whole yet
      pin is still out
      beam is still raised
      strut is still raised
    """

  frame.lower()
  expect frame == porch_after(["WORK", "REMOVE pin south to tray", "REASSEMBLE"])
}

test "STATUS, SHOW and WHY tell of raised work" {
  var frame = raised_porch([])
  expect send(edit frame, "STATUS") == """
    OK work mode, 1 of 5 out, 0 props
      left is the damaged piece
      pin is out, at tray
      beam is raised
      strut is raised
      beam is jacked for left
      beam is jacked for right
    """
  expect send(edit frame, "SHOW beam").starts_with("OK beam is raised\n")
  expect send(edit frame, "WHY beam") == "OK beam can't move\n  any way: beam is raised"
  expect send(edit frame, "WHY pin")
    == "OK pin can't move\n  any way: pin came out before the work was raised; LOWER that first"
  expect send(edit frame, "WHY left").starts_with("OK left can come out going up\n")
}

test "JACK takes a piece that's in place, and no more once something has come out under it" {
  expect_refusals(porch_after([]), [("JACK beam", "mode"), ("LOWER", "mode")])
  var frame = porch_after(["WORK", "REMOVE pin south to tray"])
  expect_refusals(frame, [
    ("JACK pin", "out"),
    ("JACK roof", "missing"),
    ("JACK ground", "missing"),
  ])
  expect send(edit frame, "JACK beam") == "OK 2 pieces raised, on 2 jacks"
  expect_refusals(frame, [("JACK strut", "raised"), ("JACK pin", "out")])

  send_all(edit frame, ["REMOVE left up to yard"])
  expect send(edit frame, "JACK right")
    == "ERR raised: no more can be raised until these are back\n  left is still out"
  send_all(edit frame, ["REASSEMBLE", "RETURN left down head up mark south"])
  expect_refusals(frame, [("JACK right", "mode")])
  send_all(edit frame, ["WORK"])
  expect send(edit frame, "JACK right") == "OK 3 pieces raised, on 2 jacks"
}

test "LOWER waits for what came out under the work, and a repair can then jack again" {
  var frame = raised_porch(["REMOVE left up to yard", "REPLACE left with new-left at bench"])
  send_all(edit frame, ["REASSEMBLE"])
  expect send(edit frame, "LOWER")
    == "ERR blocked: the raised work can't come down until these are back\n  left is still out"
  send_all(edit frame, ["RETURN left down head up mark south"])
  expect send(edit frame, "LOWER") == "OK 2 pieces lowered"
  expect_refusals(frame, [("LOWER", "missing")])

  send_all(edit frame, ["RETURN pin north head south mark up", "WORK", "JACK strut", "REASSEMBLE"])
  expect send(edit frame, "LOWER") == "OK 1 piece lowered"
  send_all(edit frame, ["FINISH"])
}

test "a pegged post rises with its beam, and a further JACK adds to the totals" {
  var frame = porch_after(["WORK"])
  expect send(edit frame, "JACK beam") == "OK 4 pieces raised, on 2 jacks"
  expect send(edit frame, "STATUS")
    .ends_with("pin is raised\n  left is jacked for ground\n  beam is jacked for right")
  expect_refusals(frame, [("PLAN", "raised"), ("PLAN JACK", "raised")])
  expect send(edit frame, "JACK right") == "OK 5 pieces raised, on 2 jacks"
  expect send(edit frame, "STATUS")
    .ends_with("pin is raised\n  left is jacked for ground\n  right is jacked for ground")
  expect_refusals(frame, [("LOWER", "mode")])

  send_all(edit frame, ["REASSEMBLE"])
  expect_refusals(frame, [("FINISH", "unfinished")])
  expect send(edit frame, "GUIDE") == "OK return 0 pieces\n  LOWER\n  FINISH"
}

test "a prop under a raised timber stays until the work is lowered" {
  var frame = porch_after(["WORK", "REMOVE pin south to tray", "PROP strut for beam"])
  expect send(edit frame, "JACK beam") == "OK 2 pieces raised, on 2 jacks"
  expect_refusals(frame, [("UNPROP strut for beam", "raised")])
  guide = send(edit frame, "GUIDE")
  expect guide.contains("\n  LOWER\n  UNPROP strut for beam\n")
  send_all(edit frame, guide.lines()[1..].filter(line => not line.contains("#")))
}

// ## Correcting a joint during a repair

const plan_of_one = "OK remove 1 timber and 0 pegs, and set 0 props"

test "a joint that's narrowed during the work changes the plan, and blocks the old move" {
  var frame = bay_after([])
  expect send(edit frame, "PLAN") == "{plan_of_one}\n  REMOVE tie east"
  expect send(edit frame, "JOINT tie left west") == "OK tie slides free of left going west"
  expect send(edit frame, "PLAN") == "{plan_of_one}\n  REMOVE tie west"
  expect send(edit frame, "REMOVE tie east to yard")
    == "ERR blocked: tie can't move\n  its joint with left only lets it go west"
  expect_refusals(frame, [("JOINT tie left east", "exists")])
}

test "a support whose joint is forgotten during the work blocks just the way down" {
  var frame = bay_after([])
  expect_refusals(frame, [("REMOVE tie north to yard", "blocked")])
  expect send(edit frame, "UNJOINT tie left") == "OK tie and left have no joint now"
  send_all(edit frame, ["UNJOINT tie right"])
  expect_refusals(frame, [("UNJOINT tie right", "missing"), ("REMOVE tie down to yard", "blocked")])
  send_all(edit frame, ["REMOVE tie north to yard"])
}

test "a piece goes back by its corrected joint, even if that has closed its own path" {
  var frame =
    bay_after(["REMOVE tie east to yard", "REPLACE tie with new-tie at bench", "REASSEMBLE"])
  (way_out, way_in) = each(("east", "west"), ("west", "east"))
  status = send(edit frame, "STATUS")
  send_all(edit frame, ["JOINT tie left {way_out}"])
  expect send(edit frame, "STATUS") == status
  expect send(edit frame, "RETURN tie {way_out} head east mark up")
    == "ERR blocked: tie can't move\n  its joint with left only lets it go {way_in}"
  expect send(edit frame, "GUIDE") == """
    OK return 1 piece
      # fetch new-tie from bench
      RETURN tie {way_in} head east mark up
      FINISH
    """

  send_all(edit frame, ["RETURN tie {way_in} head east mark up", "FINISH"])
  expect send(edit frame, "SHOW tie").lines().has("  JOINT tie left {way_out}")
}

test "a piece stays raised when the joint that lifted it is forgotten" {
  var frame = bay_after(["JOINT beam cap east"])
  expect send(edit frame, "JACK beam") == "OK 2 pieces raised, on 3 jacks"
  status = send(edit frame, "STATUS")
  expect status.contains("cap is raised") and status.contains("cap is jacked for right")
  send_all(edit frame, ["UNJOINT beam cap", "JOINT tie left west"])
  expect send(edit frame, "STATUS") == status
  expect send(edit frame, "PLAN") == "{plan_of_one}\n  REMOVE tie west"
}

test "a repair refuses the joints that a survey does, and any other change to the survey" {
  expect_refusals(bay_after([each("WORK", "REASSEMBLE")]), [
    ("JOINT tie nope up", "missing"),
    ("JOINT tie tie up", "bad"),
    ("UNJOINT tie cap", "missing"),
    ("TIMBER brace head up mark south on ground", "mode"),
    ("PEG pin head south mark up through tie left", "mode"),
    ("AMEND TIMBER cap head up mark west on right", "mode"),
    ("ERASE cap", "mode"),
    ("PLAN jack", "usage"),
    ("PLAN JACK tie", "usage"),
  ])
}

test "a joint that would shut a piece out waits until that's back, or has a way in" {
  var frame = bay_after(["REMOVE tie east to yard"])
  line = "JOINT tie cap except east west"
  expect send(edit frame, line) == """
    ERR blocked: that leaves no way back; return these first, or clear their way
      tie couldn't get back in
    """
  expect frame == bay_after(["REMOVE tie east to yard"])

  var returned = copy frame
  send_all(edit returned, ["REASSEMBLE", "RETURN tie west head east mark up", line])
  send_all(edit frame, ["REMOVE cap up to yard", line])
  expect send(edit frame, "GUIDE")
    .contains("RETURN tie west head east mark up\n  # fetch cap from yard\n")
}

test "a correction can't leave a post only the way through the ground or its beam" {
  frame = pair_after([
    "TIMBER wall head up mark south on ground",
    "JOINT post wall up down north",
    "WORK",
    "PROP beam for post",
    "JOINT post ground down",
    "REMOVE post down to yard",
  ])
  var unjointed = copy frame, walled = copy frame
  send_all(edit unjointed, ["UNJOINT post ground"])
  expect send(edit unjointed, "GUIDE").contains("RETURN post south ")
  expect_refusals(unjointed, [("JOINT post wall up down", "blocked")])

  send_all(edit walled, ["JOINT post wall up down"])
  expect_refusals(walled, [("UNJOINT post ground", "blocked")])
}

test "a joint that would have held raised work down waits until that's lowered" {
  var frame = bay_after(["JACK beam", "REMOVE tie east to yard"])
  expect send(edit frame, "JOINT cap beam east")
    == "ERR raised: beam couldn't have gone up with that joint to cap; LOWER it first"
  expect_refusals(frame, [
    ("JOINT beam cap except up", "raised"),
    ("JOINT beam ground east", "raised"),
    ("JOINT beam tie east west", "raised"),
    ("JOINT beam left east", "exists"),
  ])
  send_all(edit frame, ["JOINT beam cap up east", "JOINT beam tie up", "REASSEMBLE"])
  send_all(edit frame, ["RETURN tie west head east mark up", "LOWER", "JOINT beam cap east"])
}

test "a piece that was out at the first JACK has to be able to get past the lowered work" {
  var frame = bay_after(["REMOVE tie east to yard", "JACK beam"])
  expect_refusals(frame, [("JOINT tie beam north", "blocked")])
  send_all(edit frame, ["JOINT tie beam west"])
  expect send(edit frame, "GUIDE").contains("LOWER\n  # fetch tie from yard\n  RETURN tie east ")
}
