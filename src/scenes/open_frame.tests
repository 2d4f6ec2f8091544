// Which frame a connection's steps go to, and when it's left with none.
import random
import server/scenarios { write_bytes }
import /src/helpers { pair_survey }
import /src/main { byte_order_mark, new_frame, send, send_all, with_server }

with scenarios

test "each connection works on the frame that it opened" {
  with_server(() => {
    post = "TIMBER post head up mark south on ground"
    expect send("ann", post) == "ERR closed: no frame is open; use OPEN or NEW"
    expect send("ann", "OPEN gate") == "ERR missing: there's no frame called gate"
    expect send("ann", "NEW gate").starts_with("OK")
    expect send("bo", "NEW hall").starts_with("OK")
    expect send("ann", post) == "OK recorded timber post"
    expect send("bo", "PIECES") == "OK 0 pieces"
    expect send("bo", "OPEN gate") == "OK gate is open, in survey mode"
    expect send("bo", "PIECES") == "OK 1 piece\n  {post}"
  })
}

test "a frame can be deleted, but not while it's under repair" {
  with_server(() => {
    send_all("ann", ["NEW gate", "WORK"])
    send_all("bo", ["OPEN gate"])
    expect send("ann", "DELETE gate").starts_with("ERR mode")
    send_all("ann", ["REASSEMBLE", "FINISH", "DELETE gate"])
    expect send("ann", "STATUS").starts_with("ERR closed")
    expect send("bo", "WORK") == "ERR missing: there's no frame called gate"
    expect send("bo", "FRAMES") == "OK 0 frames"
  })
}

test "a DELETE of another frame leaves the open one alone" {
  with_server(() => {
    send_all("ann", ["NEW shed", "NEW hall", "WORK", "NEW gate"])
    for line in ["DELETE barn", "DELETE hall", "DELETE main hall"] {
      expect send("ann", line).starts_with("ERR")
    }

    expect send("ann", "DELETE shed") == "OK deleted shed"
    send_all("ann", ["WORK", "REASSEMBLE"])
    expect send("ann", "FRAMES") == "OK 2 frames\n  gate reassembly\n  hall work"
  })
}

test "a connection whose frame is deleted goes on with the next frame of that name" {
  with_server(() => {
    post = "TIMBER post head up mark south on ground"
    send_all("ann", ["NEW gate"])
    send_all("bo", ["DELETE gate"])
    expect send("ann", "STATUS").starts_with("ERR missing:")
    send_all("bo", ["NEW gate"])
    send_all("ann", [post])
    expect send("bo", "PIECES") == "OK 1 piece\n  {post}"
  })
}

test "a survey that's pasted after a refused NEW or OPEN doesn't land in the frame that was open" {
  (line, code) =
    each(("NEW main hall", "usage"), ("NEW gate", "exists"), ("OPEN nowhere", "missing"))
  with_server(() => {
    send_all("ann", ["NEW gate"])
    expect send("ann", line).starts_with("ERR {code}:")
    expect send("ann", "TIMBER sill head east mark up on ground").starts_with("ERR closed:")
    send_all("ann", ["OPEN gate"])
    expect send("ann", "PIECES") == "OK 0 pieces"
  })
}

test "a survey that begins with a byte order mark goes into its own frame" {
  with_server(() => {
    for frame in ["gate", "hall"] { new_frame("ann", frame, pair_survey) }
    send_all("ann", ["OPEN gate"])
    expect send("ann", "{byte_order_mark}NEW shed") == "OK shed is open, in survey mode"
    send_all("ann", ["TIMBER sill head east mark up on ground"])
    for (frame, summary) in [("shed", "OK 1 piece\n"), ("gate", "OK 2 pieces\n")] {
      send_all("ann", ["OPEN {frame}"])
      expect send("ann", "PIECES").starts_with(summary)
    }

    expect send("bo", "{byte_order_mark}# hall survey") == ""
    expect send("bo", byte_order_mark) == ""
    expect send("bo", "{byte_order_mark}OPEN hall") == "OK hall is open, in survey mode"
  })
}

test "the trial steps after a mistyped REHEARSE aren't real" {
  with_server(() => {
    new_frame("ann", "gate", pair_survey)
    send_all("ann", ["OPEN gate", "WORK"])
    expect send("ann", "REHEARSE gate").starts_with("ERR usage:")
    expect send("ann", "JACK beam").starts_with("ERR closed:")
    send_all("ann", ["OPEN gate"])
    expect send("ann", "STATUS") == "OK work mode, 0 of 2 out, 0 props"

    send_all("ann", ["REHEARSE"])
    expect send("ann", "REHEARSE").starts_with("ERR mode:")
    expect send("ann", "REHEARSE gate").starts_with("ERR usage:")
    expect send("ann", "END") == "OK the rehearsal is over, and steps are real again"
    expect send("ann", "STATUS") == "OK work mode, 0 of 2 out, 0 props"
  })
}

test "if REHEARSE finds its frame deleted, the trial steps don't land in the next of that name" {
  with_server(() => {
    new_frame("ann", "gate", pair_survey)
    send_all("bo", ["DELETE gate"])
    expect send("ann", "REHEARSE").starts_with("ERR missing:")
    new_frame("bo", "gate", pair_survey)
    expect send("ann", "WORK").starts_with("ERR closed:")
  })
}

test "DELETE needs no open frame, so it's real even after a mistyped REHEARSE" {
  with_server(() => {
    send_all("ann", ["NEW shed", "NEW gate"])
    expect send("ann", "REHEARSE gate") == "ERR usage: REHEARSE"
    expect send("ann", "STATUS").starts_with("ERR closed:")
    expect send("ann", "DELETE shed") == "OK deleted shed"
    expect send("ann", "FRAMES") == "OK 1 frame\n  gate survey"
  })
}

test "a file that's pasted into an open rehearsal doesn't go on to work on that frame" {
  (line, code) = each(("OPEN hall", "mode"), ("NEW main hall", "usage"))
  with_server(() => {
    for frame in ["gate", "hall"] { new_frame("ann", frame, pair_survey) }
    send_all("ann", ["OPEN gate", "REHEARSE"])
    expect send("ann", line).starts_with("ERR {code}:")
    expect send("ann", "REHEARSE").starts_with("ERR mode:")
    expect send("ann", "REMOVE beam up").starts_with("OK (rehearsal)")
    expect send("ann", "END") == "OK the rehearsal is over, and no frame is open"
    expect send("ann", "WORK").starts_with("ERR closed:")
    expect send("ann", "REMOVE beam up to loft").starts_with("ERR closed:")
    expect send("ann", "FRAMES") == "OK 2 frames\n  gate survey\n  hall survey"

    send_all("ann", ["OPEN gate", "REHEARSE"])
    expect send("ann", "END") == "OK the rehearsal is over, and steps are real again"
    expect send("ann", "STATUS") == "OK survey mode, 0 of 2 out, 0 props"
  })
}

// A line that can't be parsed never reaches the session's claims.
test "however a NEW, OPEN or REHEARSE is malformed, no real step goes to the old frame" {
  is_rehearsing = each(false, true)
  endings: List<List<u8>> = [[], [0x20, 0x96, 0xe5], [0x20, 0x1b]]
    + [" a b", "\ta\tb\r", "\u{3000}門", " {"a".repeat(65)}"].map(text => copy text.bytes)
  with_server(() => {
    send_all("ann", ["NEW gate"])
    for verb in ["NEW", "OPEN", "new", " \tOpen", "REHEARSE", " rehearse"] {
      is_rehearse = verb.upper_ascii().contains("REHEARSE")
      for ending in endings {
        if is_rehearse and ending.is_empty() { continue }  // That one is well formed.
        send_all("ann", ["OPEN gate"])
        if is_rehearsing { send_all("ann", ["REHEARSE"]) }
        expect write_bytes("ann", concat([verb, ending, "\n"]), 10s).bytes().starts_with("ERR")
        if is_rehearsing { send_all("ann", ["STATUS", "END"]) }
        stays_open = is_rehearsing and is_rehearse
        expect send("ann", "PIECES").starts_with(if stays_open { "OK" } else { "ERR closed:" })
      }
    }
  })
}

test "a full-width NEW, OPEN or REHEARSE closes the frame, and another misspelling doesn't" {
  line = each("ＮＥＷ shed", "ｏpen hall", "ｒｅｈｅａｒｓｅ")
  with_server(() => {
    for frame in ["gate", "hall"] { new_frame("ann", frame, pair_survey) }
    send_all("ann", ["OPEN gate", "WORK"])
    expect send("ann", line).starts_with("ERR unknown:")
    expect send("ann", "TIMBER sill head east mark up on ground").starts_with("ERR closed:")
    expect send("ann", "JACK beam").starts_with("ERR closed:")

    send_all("ann", ["OPEN gate"])
    expect send("ann", "HLEP").starts_with("ERR unknown:")
    expect send("ann", "PIECES").starts_with("OK 2 pieces\n")
    expect send("ann", "STATUS") == "OK work mode, 0 of 2 out, 0 props"
  })
}

// Each letter is in either case, and of either width.
fn random_spelling(edit rng: random.Rng, word: Str) -> Text {
  var spelling = ""
  for letter in word.bytes {
    alphabet = ["A", "a", "Ａ", "ａ"][rng.below(4)].char_list()[0]
    spelling.push_char(Char.of(u32(Int(alphabet) + letter - 'A')) else panic("it's a letter"))
  }

  spelling
}

test "in any mix of widths and cases, NEW, OPEN and REHEARSE count as malformed ones" {
  (verb, is_rehearsing) = (each("NEW", "OPEN", "REHEARSE"), each(false, true))
  var rng = random.new(0)
  with_server(() => {
    send_all("ann", ["NEW gate"])
    for _ in 0..40 {
      word = random_spelling(edit rng, verb)
      if word.is_ascii() { continue }
      lead = ["", " ", byte_order_mark][rng.below(3)]
      ending = ["", " gate", "\u{3000}門"][rng.below(3)]

      send_all("ann", ["OPEN gate"])
      if is_rehearsing { send_all("ann", ["REHEARSE"]) }
      expect send("ann", "{lead}{word}{ending}").starts_with("ERR unknown:")
      if is_rehearsing { send_all("ann", ["STATUS", "END"]) }
      stays_open = is_rehearsing and verb == "REHEARSE"
      expect send("ann", "PIECES").starts_with(if stays_open { "OK" } else { "ERR closed:" })
    }
  })
}
