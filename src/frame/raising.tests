import /src/helpers { expect_refusals, pair_after, porch_after, raised_porch, send, send_all }

test "raised pieces block nothing and need no prop, but can't be worked on" {
  var frame = raised_porch([])
  expect_refusals(frame, [
    ("REMOVE strut up to yard", "raised"),
    ("PROP beam for left", "raised"),
    ("UNPROP beam for left", "raised"),
  ])
  expect send(edit frame, "REMOVE left north to yard")
    == "ERR blocked: left can't move\n  its joint with ground only lets it go up"
  send_all(edit frame, ["REMOVE left up to yard", "REASSEMBLE"])
  expect_refusals(frame, [("RETURN pin north head south mark up", "raised")])
  send_all(edit frame, ["RETURN left down head up mark south"])
}

test "a raised piece counts as in place, and a piece that's out can't be jacked" {
  var frame = pair_after(["WORK", "JACK beam", "REMOVE post up to yard"])
  expect send(edit frame, "JACK post") == "ERR out: post is already out"
  for line in ["STORE beam at loft", "REPLACE beam with oak at bench", "KEEP beam"] {
    expect send(edit frame, line) == "ERR in: beam is in place"
  }

  expect send(edit frame, "PROP beam for ground") == "ERR raised: beam is raised"
  send_all(edit frame, ["REASSEMBLE"])
  expect_refusals(frame, [("RETURN beam down head east mark up", "in")])
}

test "under raised work too, a piece can't go back if that would shut another out" {
  var frame = porch_after(["JOINT right left except down", "WORK", "REMOVE pin south to tray"])
  send_all(edit frame, [
    "JACK beam",
    "REMOVE right up to yard",
    "REMOVE left up to yard",
    "REASSEMBLE",
  ])
  expect send(edit frame, "RETURN right down head up mark south")
    == "ERR blocked: right can't move\n  left couldn't get back in after it"
  send_all(edit frame, [
    "RETURN left down head up mark south",
    "RETURN right down head up mark south",
  ])
}

test "raised work comes down once what came out under it is back, and before the repair ends" {
  var frame = raised_porch(["REMOVE left up to yard", "REASSEMBLE"])
  expect frame.lower() fails Refusal.too_soon_to_lower(["left"])
  send_all(edit frame, ["RETURN left down head up mark south"])
  expect send(edit frame, "FINISH") == """
    ERR unfinished: the frame isn't whole yet
      pin is still out
      beam is still raised
      strut is still raised
    """

  frame.lower()
  expect frame == porch_after(["WORK", "REMOVE pin south to tray", "REASSEMBLE"])
}

test "STATUS, SHOW and WHY tell of raised work" {
  var frame = raised_porch([])
  expect send(edit frame, "STATUS") == """
    OK work mode, 1 of 5 out, 0 props
      left is the damaged piece
      pin is out, at tray
      beam is raised
      strut is raised
      beam is jacked for left
      beam is jacked for right
    """
  expect send(edit frame, "SHOW beam").starts_with("OK beam is raised\n")
  expect send(edit frame, "WHY beam") == "OK beam can't move\n  any way: beam is raised"
  expect send(edit frame, "WHY pin")
    == "OK pin can't move\n  any way: pin came out before the work was raised; LOWER that first"
  expect send(edit frame, "WHY left").starts_with("OK left can come out going up\n")
}

test "JACK takes a piece that's in place, and no more once something has come out under it" {
  expect_refusals(porch_after([]), [("JACK beam", "mode"), ("LOWER", "mode")])
  var frame = porch_after(["WORK", "REMOVE pin south to tray"])
  expect_refusals(frame, [
    ("JACK pin", "out"),
    ("JACK roof", "missing"),
    ("JACK ground", "missing"),
  ])
  expect send(edit frame, "JACK beam") == "OK 2 pieces raised, on 2 jacks"
  expect_refusals(frame, [("JACK strut", "raised"), ("JACK pin", "out")])

  send_all(edit frame, ["REMOVE left up to yard"])
  expect send(edit frame, "JACK right")
    == "ERR raised: no more can be raised until these are back\n  left is still out"
  send_all(edit frame, ["REASSEMBLE", "RETURN left down head up mark south"])
  expect_refusals(frame, [("JACK right", "mode")])
  send_all(edit frame, ["WORK"])
  expect send(edit frame, "JACK right") == "OK 3 pieces raised, on 2 jacks"
}

test "LOWER waits for what came out under the work, and a repair can then jack again" {
  var frame = raised_porch(["REMOVE left up to yard", "REPLACE left with new-left at bench"])
  send_all(edit frame, ["REASSEMBLE"])
  expect send(edit frame, "LOWER")
    == "ERR blocked: the raised work can't come down until these are back\n  left is still out"
  send_all(edit frame, ["RETURN left down head up mark south"])
  expect send(edit frame, "LOWER") == "OK 2 pieces lowered"
  expect_refusals(frame, [("LOWER", "missing")])

  send_all(edit frame, ["RETURN pin north head south mark up", "WORK", "JACK strut", "REASSEMBLE"])
  expect send(edit frame, "LOWER") == "OK 1 piece lowered"
  send_all(edit frame, ["FINISH"])
}

test "a pegged post rises with its beam, and a further JACK adds to the totals" {
  var frame = porch_after(["WORK"])
  expect send(edit frame, "JACK beam") == "OK 4 pieces raised, on 2 jacks"
  expect send(edit frame, "STATUS")
    .ends_with("pin is raised\n  left is jacked for ground\n  beam is jacked for right")
  expect_refusals(frame, [("PLAN", "raised"), ("PLAN JACK", "raised")])
  expect send(edit frame, "JACK right") == "OK 5 pieces raised, on 2 jacks"
  expect send(edit frame, "STATUS")
    .ends_with("pin is raised\n  left is jacked for ground\n  right is jacked for ground")
  expect_refusals(frame, [("LOWER", "mode")])

  send_all(edit frame, ["REASSEMBLE"])
  expect_refusals(frame, [("FINISH", "unfinished")])
  expect send(edit frame, "GUIDE") == "OK return 0 pieces\n  LOWER\n  FINISH"
}

test "a prop under a raised timber stays until the work is lowered" {
  var frame = porch_after(["WORK", "REMOVE pin south to tray", "PROP strut for beam"])
  expect send(edit frame, "JACK beam") == "OK 2 pieces raised, on 2 jacks"
  expect_refusals(frame, [("UNPROP strut for beam", "raised")])
  guide = send(edit frame, "GUIDE")
  expect guide.contains("\n  LOWER\n  UNPROP strut for beam\n")
  send_all(edit frame, guide.lines()[1..].filter(line => not line.contains("#")))
}
