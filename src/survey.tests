import ./helpers { expect_refusals, frame_after, gate, pair_after, send, send_all }

const post = "TIMBER post head up mark south on ground"

test "timbers and pegs are listed as they were recorded" {
  var frame = frame_after([post])
  expect send(edit frame, "timber  虹梁 head east mark up on post ground")
    == "OK recorded timber 虹梁"
  expect send(edit frame, "PEG pin head south mark up through post 虹梁") == "OK recorded peg pin"
  expect send(edit frame, "PIECES") == """
    OK 3 pieces
      TIMBER post head up mark south on ground
      TIMBER 虹梁 head east mark up on post ground
      PEG pin head south mark up through post 虹梁
    """
}

test "a record that makes no sense is refused, and changes nothing" {
  expect_refusals(frame_after([post]), [
    (post, "exists"),
    ("TIMBER ground head up mark south on post", "exists"),
    ("TIMBER beam head east mark up on pots", "missing"),
    ("TIMBER beam head east mark up on beam", "bad"),
    ("TIMBER beam head east mark up on post post", "bad"),
    ("TIMBER beam head east mark west on post", "bad"),
    ("TIMBER beam head east mark east on post", "bad"),
    ("TIMBER beam head left mark up on post", "bad"),
    ("TIMBER beam head east mark up on", "usage"),
    ("PEG pin head east mark up on post", "usage"),
  ])
}

test "there's room for 2,000 pieces, with 16 supports each" {
  var frame = frame_after([])
  posts = List.filled_by(1_999, number => "p{number}")
  for name in posts {
    _ = send(edit frame, "TIMBER {name} head up mark south on ground")
  }

  beam = "TIMBER beam head east mark up on"
  expect send(edit frame, "{beam} {posts[..17].join(" ")}").starts_with("ERR full")
  expect send(edit frame, "{beam} {posts[..16].join(" ")}").starts_with("OK")
  expect send(edit frame, post) == "ERR full: there's only room for 2000 pieces in a frame"
}

test "there's room for 10,000 joints, and a full survey's joints can still be narrowed" {
  var survey = gate().survey
  survey.joints = List.filled(9_999, Joint { first: "west", second: ground, slides: [:up] })
  _ = survey.join(Joint { first: "cap", second: "beam", slides: [:up, :west] }, :listed)
  expect survey.join(Joint { first: "beam", second: "cap", slides: [:east] }, :listed) == [:east]
  expect survey.join(
    Joint { first: "cap", second: "west", slides: [:up] },
    :listed,
  ) fails Refusal.full("joints in a frame", 10_000)
}

test "each piece sees a joint from its own side" {
  var frame = gate()
  expect send(edit frame, "SHOW beam") == """
    OK beam is in place
      TIMBER beam head east mark up on west east
      JOINT beam west up east
      JOINT beam east up
      JOINT beam cap down north south east west
      JOINT beam strut up down north south east west
      carries strut
      pegged by pin
    """
  expect send(edit frame, "SHOW west").contains("JOINT west beam down west\n")
}

test "a joint is narrowed or forgotten, whichever piece is named first" {
  var frame = gate()
  expect send(edit frame, "JOINT west beam west down south west")
    == "OK west slides free of beam going down or west"
  expect frame.survey.joints.size == 8
  expect send(edit frame, "SHOW beam").contains("JOINT beam west up east\n")
  expect send(edit frame, "UNJOINT beam west") == "OK beam and west have no joint now"
  expect not send(edit frame, "SHOW beam").contains("JOINT beam west")
}

test "a further joint leaves just the directions that both allow, and is refused if none is left" {
  var frame = pair_after(["JOINT beam post up east"])
  expect send(edit frame, "JOINT post beam west north") == "OK post slides free of beam going west"
  expect send(edit frame, "JOINT beam post north")
    == "ERR exists: beam slides free of post only going east; UNJOINT beam post to start again"
  expect send(edit frame, "SHOW beam").ends_with(" on post\n  JOINT beam post east")

  var worked = copy frame
  send_all(edit worked, ["WORK"])
  for way in ["south", "up"] {
    expect send(edit worked, "REMOVE beam {way} to yard").starts_with("ERR blocked:")
  }

  send_all(edit worked, ["REMOVE beam east to yard"])
  send_all(edit frame, ["UNJOINT beam post", "JOINT beam post north"])
}

test "a first JOINT with except keeps the unwritten one, and is refused if nothing is left" {
  var frame = pair_after([])
  expect send(edit frame, "JOINT beam post except east")
    == "OK beam slides free of post going up or north or south or west"
  expect send(edit frame, "JOINT post ground except up north south east west")
    .starts_with("ERR bad:")
  expect send(edit frame, "UNJOINT post ground").starts_with("ERR missing:")

  send_all(edit frame, ["JOINT post ground down north"])
  expect send(edit frame, "JOINT post ground except north")
    == "OK post slides free of ground going down"
}

test "a JOINT that excepts all six directions is malformed, even for a timber and its support" {
  var frame = pair_after([])
  expect send(edit frame, "JOINT beam post except up down north south east west")
    == "ERR usage: JOINT piece other [except] DIR..."
}

test "timbers that rest on each other keep both unwritten joints" {
  var frame = pair_after(["AMEND TIMBER post head up mark south on ground beam"])
  expect send(edit frame, "JOINT post beam except north")
    == "OK post slides free of beam going south or east or west"
  expect send(edit frame, "JOINT post beam except south east west").starts_with("ERR exists:")
}

test "except rules out just what it names, for a peg or for timbers that don't rest on each other" {
  var frame = pair_after([
    "TIMBER sill head east mark up on ground",
    "PEG pin head south mark up through post beam",
  ])
  name = each("sill", "pin")
  expect send(edit frame, "JOINT {name} post except east")
    == "OK {name} slides free of post going up or down or north or south or west"
}

test "a joint that's already recorded stays as it is, even if it goes through a support" {
  // This is what an older version saved for JOINT post beam except north.
  saved = Joint { first: "post", second: "beam", slides: [:up, :down, :south, :east, :west] }
  var frame = pair_after(["TIMBER cap head east mark up on ground"])
  frame.edit_survey(survey => { survey.joints = [saved] })
  send_all(edit frame, [
    "JOINT cap post except north",
    "AMEND TIMBER cap head east mark up on post",
  ])
  expect send(edit frame, "SHOW post")
    .contains("JOINT post beam up down south east west\n  JOINT post cap up down north east west\n")
}

test "an amended piece keeps its joints, and an erased one loses them" {
  var frame = gate()
  send_all(edit frame, ["amend timber cap head west mark up on east"])
  expect send(edit frame, "SHOW cap").contains("head west mark up on east\n  JOINT cap west up")
  send_all(edit frame, ["ERASE cap"])
  expect frame.survey.pieces.keys() == ["west", "east", "beam", "strut", "pin"]
  expect frame.survey.joints.size == 5
}

test "a joint or a correction that makes no sense is refused, and changes nothing" {
  expect_refusals(gate(), [
    ("JOINT beam beam up", "bad"),
    ("JOINT beam roof up", "missing"),
    ("JOINT roof beam up", "missing"),
    ("JOINT east beam up", "exists"),
    ("JOINT beam cap", "usage"),
    ("JOINT beam cap except", "bad"),
    ("JOINT beam cap except up down north south east west", "usage"),
    ("UNJOINT cap strut", "missing"),
    ("AMEND TIMBER ground head east mark up on west", "missing"),
    ("AMEND TIMBER beam head east mark up on beam", "bad"),
    ("AMEND JOINT beam cap up", "usage"),
    ("ERASE beam", "needed"),
    ("ERASE ground", "missing"),
  ])
}
