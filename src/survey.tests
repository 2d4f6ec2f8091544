import ./helpers { frame_after, send }

const post = "TIMBER post head up mark south on ground"

test "timbers and pegs are listed as they were recorded" {
  var frame = frame_after([post])
  expect send(edit frame, "timber  虹梁 head east mark up on post ground")
    == "OK recorded timber 虹梁"
  expect send(edit frame, "PEG pin head south mark up through post 虹梁") == "OK recorded peg pin"
  expect send(edit frame, "PIECES") == """
    OK 3 pieces
      TIMBER post head up mark south on ground
      TIMBER 虹梁 head east mark up on post ground
      PEG pin head south mark up through post 虹梁
    """
}

test "a record that makes no sense is refused, and changes nothing" {
  var frame = frame_after([post])
  for (line, code) in [
    (post, "exists"),
    ("TIMBER ground head up mark south on post", "exists"),
    ("TIMBER beam head east mark up on pots", "missing"),
    ("TIMBER beam head east mark up on beam", "bad"),
    ("TIMBER beam head east mark up on post post", "bad"),
    ("TIMBER beam head east mark west on post", "bad"),
    ("TIMBER beam head east mark east on post", "bad"),
    ("TIMBER beam head left mark up on post", "bad"),
    ("TIMBER beam head east mark up on", "usage"),
    ("PEG pin head east mark up on post", "usage"),
  ] {
    expect send(edit frame, line).starts_with("ERR {code}:")
    expect frame == frame_after([post])
  }
}

test "there's room for 2,000 pieces, with 16 supports each" {
  var frame = frame_after([])
  posts = List.filled_by(1_999, number => "p{number}")
  for name in posts {
    _ = send(edit frame, "TIMBER {name} head up mark south on ground")
  }

  beam = "TIMBER beam head east mark up on"
  expect send(edit frame, "{beam} {posts[..17].join(" ")}").starts_with("ERR full")
  expect send(edit frame, "{beam} {posts[..16].join(" ")}").starts_with("OK")
  expect send(edit frame, post) == "ERR full: there's only room for 2000 pieces in a frame"
}
