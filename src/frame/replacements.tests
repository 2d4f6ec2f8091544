import /src/helpers {
  expect_refusals, gate, loose_timbers, opened_gate, pair_after, send, send_all,
}

test "a replacement goes back by the same rules, and the old piece stays on record" {
  var frame = opened_gate()
  expect send(edit frame, "REPLACE beam with beam-2027 at bench 2")
    == "OK beam-2027 will go back instead of beam"
  expect send(edit frame, "SHOW beam")
    .starts_with("OK beam is out, at shop; its replacement beam-2027 is at bench 2\n")
  expect_refusals(frame, [("RETURN beam down head west mark up", "turned")])

  send_all(edit frame, [
    "STORE beam at loft",
    "RETURN beam down head east mark up",
    "RETURN pin north head south mark up",
    "UNPROP strut for beam",
    "REPLACE cap with cap-2027 at bench 1",
  ])

  // Recording a replacement isn't fitting it.
  expect_refusals(frame, [("FINISH", "unfinished")])
  expect send(edit frame, "RETURN cap down head east mark up")
    == "OK cap-2027 is fitted as cap, with 0 still out"
  send_all(edit frame, ["FINISH"])
  expect send(edit frame, "REPAIRS") == """
    OK 2 repairs
      beam-2027 was fitted as beam; the old piece is at loft
      cap-2027 was fitted as cap; the old piece is at yard
    """
}

test "a second repair keeps the record of the first" {
  var frame = gate()
  for year in [2027, 2127] {
    send_all(edit frame, [
      "WORK",
      "REMOVE cap up to loft {year}",
      "REPLACE cap with cap-{year} at bench",
      "REASSEMBLE",
      "RETURN cap down head east mark up",
      "FINISH",
    ])
  }

  expect send(edit frame, "REPAIRS") == """
    OK 2 repairs
      cap-2027 was fitted as cap; the old piece is at loft 2027
      cap-2127 was fitted as cap; the old piece is at loft 2127
    """
}

test "going back to work and on to reassembly again keeps a recorded replacement" {
  var frame = opened_gate()
  send_all(edit frame, ["REPLACE beam with new at bench"])
  before = copy frame
  send_all(edit frame, ["WORK", "REASSEMBLE"])
  expect frame == before
  expect send(edit frame, "RETURN beam down head east mark up")
    == "OK new is fitted as beam, with 2 still out"
}

test "only a piece that's out can be replaced, and KEEP takes that back" {
  var frame = opened_gate()
  expect_refusals(frame, [
    ("REPLACE strut with new at bench", "in"),
    ("REPLACE roof with new at bench", "missing"),
    ("REPLACE beam with new", "usage"),
  ])
  send_all(edit frame, ["REPLACE beam with new at bench", "KEEP beam"])
  expect frame == opened_gate()
}

test "a later piece may be named after a fitted label, and then use that name as its own label" {
  var frame = pair_after(["WORK", "REMOVE beam up to yard", "REPLACE beam with oak at bench"])
  send_all(edit frame, ["REASSEMBLE", "RETURN beam down head east mark up", "FINISH"])
  send_all(edit frame, ["TIMBER oak head up mark south on ground", "WORK", "REMOVE oak up to loft"])
  expect send(edit frame, "REPLACE oak with oak at bench") == "OK oak will go back instead of oak"
}

test "a label that an older version let two pieces share stays valid for those two" {
  var frame = opened_gate()
  frame.repairs = [Repair { piece: "strut", label: "beam", old_piece_at: "loft" }]
  for name in ["beam", "cap"] {
    frame.out[name].replacement = Replacement { label: "oak", place: "bench" }
  }

  expect send(edit frame, "REPLACE pin with oak at bench")
    == "ERR exists: oak is on record as a replacement for cap"
  send_all(edit frame, [
    "REPLACE cap with oak at trestles",
    "RETURN beam down head east mark up",
    "RETURN cap down head east mark up",
    "WORK",
    "REMOVE cap up to yard",
    "REMOVE beam up to shop",
    "REPLACE beam with oak at bench",
    "REPLACE beam with beam at bench",
  ])
}

test "there's room for 5,000 replacements, counting those that aren't fitted yet" {
  var frame = opened_gate()
  frame.repairs = List.filled(4_999, Repair { piece: "cap", label: "new", old_piece_at: "loft" })
  send_all(edit frame, ["REPLACE beam with a at bench", "REPLACE beam with b at bench"])
  expect_refusals(frame, [("REPLACE cap with c at bench", "full")])
  send_all(edit frame, ["KEEP beam", "REPLACE cap with c at bench"])
}

test "KEEP doesn't promise the original once a replacement has been fitted and taken out again" {
  var frame = opened_gate()
  send_all(edit frame, [
    "REPLACE beam with new at bench",
    "RETURN beam down head east mark up",
    "WORK",
    "REMOVE beam up to trestles",
  ])
  expect send(edit frame, "KEEP beam") == "OK beam will go back from trestles, with no replacement"
}

type Choice = replace | keep | store | refit

// Each label and place is used once, so either one picks out a single piece of wood.
test "whatever is said to go back is the wood that the guide fetches" (choices: List<Choice>) {
  var frame = loose_timbers(["sill"], ["WORK", "REMOVE sill up to yard"])
  for turn, choice in choices {
    answer = match choice {
      :replace => send(edit frame, "REPLACE sill with <new-{turn}> at <bench-{turn}>")
      :keep => send(edit frame, "KEEP sill")
      :store => {
        send_all(edit frame, ["STORE sill at <loft-{turn}>"])
        continue
      }
      :refit => {
        send_all(edit frame, ["REASSEMBLE", "RETURN sill down head up mark south"])
        send_all(edit frame, ["WORK", "REMOVE sill up to <trestles-{turn}>"])
        continue
      }
    }

    guide = send(edit frame, "GUIDE")
    ["#", "fetch", label, "from", place] = guide.lines()[2].words().list() else panic("{guide}")

    // Every piece of wood that has been fitted is called the sill, so that name isn't enough.
    expect answer.starts_with("OK") and answer.contains(if label == "sill" { place } else { label })
  }
}
