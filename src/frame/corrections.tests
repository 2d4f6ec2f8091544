import /src/helpers { bay_after, expect_refusals, pair_after, send, send_all }

const plan_of_one = "OK remove 1 timber and 0 pegs, and set 0 props"

test "a joint that's narrowed during the work changes the plan, and blocks the old move" {
  var frame = bay_after(["WORK"])
  expect send(edit frame, "PLAN") == "{plan_of_one}\n  REMOVE tie east"
  expect send(edit frame, "JOINT tie left west") == "OK tie slides free of left going west"
  expect send(edit frame, "PLAN") == "{plan_of_one}\n  REMOVE tie west"
  expect send(edit frame, "REMOVE tie east to yard")
    == "ERR blocked: tie can't move\n  its joint with left only lets it go west"
  expect_refusals(frame, [("JOINT tie left east", "exists")])
}

test "a support whose joint is forgotten during the work blocks just the way down" {
  var frame = bay_after(["WORK"])
  expect_refusals(frame, [("REMOVE tie north to yard", "blocked")])
  expect send(edit frame, "UNJOINT tie left") == "OK tie and left have no joint now"
  send_all(edit frame, ["UNJOINT tie right"])
  expect_refusals(frame, [("UNJOINT tie right", "missing"), ("REMOVE tie down to yard", "blocked")])
  send_all(edit frame, ["REMOVE tie north to yard"])
}

test "a piece goes back by its corrected joint, even if that has closed its own path" {
  var frame = bay_after([
    "WORK",
    "REMOVE tie east to yard",
    "REPLACE tie with new-tie at bench",
    "REASSEMBLE",
  ])
  (way_out, way_in) = each(("east", "west"), ("west", "east"))
  status = send(edit frame, "STATUS")
  send_all(edit frame, ["JOINT tie left {way_out}"])
  expect send(edit frame, "STATUS") == status
  expect send(edit frame, "RETURN tie {way_out} head east mark up")
    == "ERR blocked: tie can't move\n  its joint with left only lets it go {way_in}"
  expect send(edit frame, "GUIDE") == """
    OK return 1 piece
      # fetch new-tie from bench
      RETURN tie {way_in} head east mark up
      FINISH
    """

  send_all(edit frame, ["RETURN tie {way_in} head east mark up", "FINISH"])
  expect send(edit frame, "SHOW tie").lines().has("  JOINT tie left {way_out}")
}

test "a piece stays raised when the joint that lifted it is forgotten" {
  var frame = bay_after(["WORK", "JOINT beam cap east"])
  expect send(edit frame, "JACK beam") == "OK 2 pieces raised, on 3 jacks"
  status = send(edit frame, "STATUS")
  expect status.contains("cap is raised") and status.contains("cap is jacked for right")
  send_all(edit frame, ["UNJOINT beam cap", "JOINT tie left west"])
  expect send(edit frame, "STATUS") == status
  expect send(edit frame, "PLAN") == "{plan_of_one}\n  REMOVE tie west"
}

test "a repair refuses the joints that a survey does, and any other change to the survey" {
  expect_refusals(bay_after(["WORK", each("WORK", "REASSEMBLE")]), [
    ("JOINT tie nope up", "missing"),
    ("JOINT tie tie up", "bad"),
    ("UNJOINT tie cap", "missing"),
    ("TIMBER brace head up mark south on ground", "mode"),
    ("PEG pin head south mark up through tie left", "mode"),
    ("AMEND TIMBER cap head up mark west on right", "mode"),
    ("ERASE cap", "mode"),
    ("PLAN jack", "usage"),
    ("PLAN JACK tie", "usage"),
  ])
}

test "a joint that would shut a piece out waits until that's back, or has a way in" {
  var frame = bay_after(["WORK", "REMOVE tie east to yard"])
  line = "JOINT tie cap except east west"
  expect send(edit frame, line) == """
    ERR blocked: that leaves no way back; return these first, or clear their way
      tie couldn't get back in
    """
  expect frame == bay_after(["WORK", "REMOVE tie east to yard"])

  var returned = copy frame
  send_all(edit returned, ["REASSEMBLE", "RETURN tie west head east mark up", line])
  send_all(edit frame, ["REMOVE cap up to yard", line])
  expect send(edit frame, "GUIDE")
    .contains("RETURN tie west head east mark up\n  # fetch cap from yard\n")
}

test "a correction can't leave a post only the way through the ground or its beam" {
  frame = pair_after([
    "TIMBER wall head up mark south on ground",
    "JOINT post wall up down north",
    "WORK",
    "PROP beam for post",
    "JOINT post ground down",
    "REMOVE post down to yard",
  ])
  var unjointed = copy frame, walled = copy frame
  send_all(edit unjointed, ["UNJOINT post ground"])
  expect send(edit unjointed, "GUIDE").contains("RETURN post south ")
  expect_refusals(unjointed, [("JOINT post wall up down", "blocked")])

  send_all(edit walled, ["JOINT post wall up down"])
  expect_refusals(walled, [("UNJOINT post ground", "blocked")])
}

test "a joint that would have held raised work down waits until that's lowered" {
  var frame = bay_after(["WORK", "JACK beam", "REMOVE tie east to yard"])
  expect send(edit frame, "JOINT cap beam east")
    == "ERR raised: beam couldn't have gone up with that joint to cap; LOWER it first"
  expect_refusals(frame, [
    ("JOINT beam cap except up", "raised"),
    ("JOINT beam ground east", "raised"),
    ("JOINT beam tie east west", "raised"),
    ("JOINT beam left east", "exists"),
  ])
  send_all(edit frame, ["JOINT beam cap up east", "JOINT beam tie up", "REASSEMBLE"])
  send_all(edit frame, ["RETURN tie west head east mark up", "LOWER", "JOINT beam cap east"])
}

test "a piece that was out at the first JACK has to be able to get past the lowered work" {
  var frame = bay_after(["WORK", "REMOVE tie east to yard", "JACK beam"])
  expect_refusals(frame, [("JOINT tie beam north", "blocked")])
  send_all(edit frame, ["JOINT tie beam west"])
  expect send(edit frame, "GUIDE").contains("LOWER\n  # fetch tie from yard\n  RETURN tie east ")
}
