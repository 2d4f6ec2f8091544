// Checks one step, or one answer, of a frame against its model.
import random
import /src/frame { Frame }
import /src/helpers { send, send_all }
import ./generators { is_answer, random_correction, random_step }
import ./model { label, Model, piece_count, piece_named, way_named, ways }

// ## Steps, which are taken in both

// Takes a random step in both, which have to agree on whether it's allowed.
pub fn try_step(
  edit frame: Frame,
  edit model: Model,
  edit rng: random.Rng,
  has_jacks: Bool = false,
) {
  step = random_step(model, edit rng, has_jacks)
  after = model.after(step)
  expect is_accepted(edit frame, step) == (after is not none)
  if after is some(next) { model = next }
}

// Returns whether the step was accepted, and went through what its piece rests on or carries.
pub fn try_older_step(edit frame: Frame, edit model: Model, step: Str) -> Bool {
  strict = Model { ..model, excused: Set() }
  ["RETURN", name, word, ..] = step.words().list() else {
    goes_through = step.words().list() is ["REMOVE", name, word, ..]
      and model.collides(model.out, piece_named(name), way_named(word))
    after = if goes_through { none } else { model.after(step) }
    expect is_accepted(edit frame, step) == (after is not none)
    if after is some(next) { model = next }
    return false
  }

  if not is_accepted(edit frame, step) {
    expect strict.after(step) is none
    return false
  }

  before = replace(edit model, model.after(step) else panic("the older rules allow {step}"))
  expect before.least_excuses().any(excused => Model { ..model, excused }.can_be_rebuilt())

  (piece, path) = (piece_named(name), way_named(word) ^ 1)
  if not before.collides(before.out, piece, path) { return false }
  for way in 0..6 {
    expect not strict.slides(before.out, piece, way)
    if before.paths.has((piece, way)) and before.slides(before.out, piece, way) {
      expect way == path
    }
  }

  true
}

// Tries a random correction in both, with just these pieces `excused`. Returns OK or the error.
pub fn try_correction(
  edit frame: Frame,
  edit model: Model,
  edit rng: random.Rng,
  excused: Set<Int> = Set(),
) -> Text {
  (line, in_survey, after) = random_correction(model, edit rng)
  expected: Text = if after.is_torn() {
    "ERR raised:"
  } else if not Model { ..after, excused }.can_be_rebuilt() {
    "ERR blocked:"
  } else {
    in_survey
  }

  send_all(edit frame, [if rng.below(2) == 0 { "WORK" } else { "REASSEMBLE" }])
  before = copy frame
  expect is_answer(send(edit frame, line), expected)
  if expected.starts_with("ERR") {
    expect frame == before
    return expected
  }

  var unmoved = copy before
  for question in ["STATUS", "PIECES"] {
    expect send(edit frame, question) == send(edit unmoved, question)
  }

  model = after
  "OK"
}

// Sends the step in the mode that it needs.
fn is_accepted(edit frame: Frame, step: Str) -> Bool {
  send_all(edit frame, ["WORK"])
  if step.starts_with("RETURN") or step == "LOWER" { send_all(edit frame, ["REASSEMBLE"]) }
  send(edit frame, step).starts_with("OK")
}

// ## Answers, which are followed on a copy

// WHY has to name just the ways that a piece can really go, out or back in.
pub fn check_why(take frame: Frame, model: Model, piece: Int) {
  answer = send(edit frame, "WHY {label(piece)}")
  is_set_aside = model.raised.has(piece) or model.earlier.has(piece)
  expect answer.contains("raised") == is_set_aside

  var after = copy model
  is_out = after.out.swap_remove(piece)
  if not is_out { after.out.add(piece) }
  open = [0, 1, 2, 3, 4, 5]
    .filter(way => model.slides(model.out, piece, if is_out { way ^ 1 } else { way }))
    .map(way => ways[way])
  verdict: Text = if is_set_aside
      or open.is_empty()
      or not after.stands()
      or not after.can_be_rebuilt() {
    "can't move"
  } else {
    "can {if is_out { "return" } else { "come out" }} going {open.join(" or ")}"
  }

  expect answer.starts_with("OK {label(piece)} {verdict}\n")
}

pub fn check_raised_status(take frame: Frame, model: Model) {
  raised = model.raised.keys().sorted().map(piece => "  {label(piece)} is raised")
  jacks = model.jacks().map(it => "  {label(it.0)} is jacked for {label(it.1)}")
  status = send(edit frame, "STATUS")
  lines = status.lines().filter(line => line.contains(" raised") or line.contains(" jacked "))
  expect lines.join("\n") == (raised + jacks).join("\n")
}

// Follows the plan from whatever mode the frame is in. Returns whether there was one.
pub fn check_plan(take frame: Frame, model: Model, target: Int) -> Bool {
  send_all(edit frame, ["DAMAGED {label(target)}"])
  answer = send(edit frame, "PLAN")
  everything = List.filled_by(piece_count, piece => piece)
  if not model.can_reach(model.out, everything, out => out.has(target)) {
    expect answer.starts_with(if model.raised.has(target) { "ERR raised" } else { "ERR locked" })
    return false
  }

  expect answer.starts_with("OK")
  steps = steps_in(answer)
  expect (steps[0] == "WORK") == (frame.mode is not :work)

  var working = copy frame
  send_all(edit working, ["WORK"])
  expect send(edit working, "PLAN") == answer.replace("\n  WORK", "")

  var after = copy model
  for step in steps {
    ["REMOVE", name, way] = step.words().list() else {
      send_all(edit frame, [step])
      continue
    }

    piece = piece_named(name)
    open = [0, 1, 2, 3, 4, 5].filter(it => model.slides(after.out, piece, it)).map(it => ways[it])
    expect (way == "up") == open.has("up") and (way == "down") == (open == ["down"])
    send_all(edit frame, ["{step} to yard"])
    after.out.add(piece)
    after.paths.push((piece, way_named(way)))
  }

  expect steps.last() is some(last) and last.starts_with("REMOVE {label(target)} ")
  removed = everything.filter(piece => answer.contains("REMOVE {label(piece)} "))
  for spared in removed {
    expect not model.can_reach(
      model.out,
      removed.filter(it => it != spared),
      out => out.has(target),
    )
  }

  check_guide(frame, after)
  true
}

// Follows PLAN JACK from whatever mode the frame is in. Returns how many JACKs it had.
pub fn check_jack_plan(take frame: Frame, model: Model, target: Int) -> Int {
  send_all(edit frame, ["DAMAGED {label(target)}"])
  (plain, answer) = (send(edit frame, "PLAN"), send(edit frame, "PLAN JACK"))
  (steps, everything) = (steps_in(answer), List.filled_by(piece_count, piece => piece))
  (removed, jacked) = (pieces_in(steps, "REMOVE"), pieces_in(steps, "JACK"))
  expect (answer == plain) == jacked.is_empty()
  if not model.raised.is_empty() {
    expect answer == plain
    return 0
  }

  expect answer.starts_with(
    if model.can_free(target, everything, everything) { "OK" } else { "ERR locked:" }
  )
  for spared in removed {
    expect not model.can_free(target, removed.filter(it => it != spared), everything)
  }

  for spared in jacked {
    expect not model.can_free(target, removed, jacked.filter(it => it != spared))
  }

  if jacked.is_empty() { return 0 }
  timber_count = removed.count(piece => not model.peg_heads.has(piece))
  expect plain.starts_with("ERR")
    or timber_count <= pieces_in(steps_in(plain), "REMOVE").count(it => not model.peg_heads.has(it))

  var after = copy model
  for step in steps {
    line = if step.starts_with("REMOVE") { step + " to yard" } else { step }
    send_all(edit frame, [line])
    if line != "WORK" {
      after = after.after(line) else panic("the model allows {line}")
    }
  }

  // Nor could a raised piece stay down, if only pieces that don't lift it were jacked.
  unraised = Model { ..model, out: after.earlier }
  for spared in after.raised {
    others = after.raised.keys()
      .filter(it => unraised.jacked(it) is some(up) and not up.raised.has(spared))
    expect not model.can_free(target, removed, others)
  }

  expect removed.last() == target
  summary: List<Text> = [
    "OK remove {timber_count.with_noun("timber", "timbers")} and",
    "{(removed.size - timber_count).with_noun("peg", "pegs")},",
    "set {pieces_in(steps, "PROP").size.with_noun("prop", "props")}, and",
    "raise {after.raised.size.with_noun("piece", "pieces")}",
    "on {after.jacks().size.with_noun("jack", "jacks")}",
  ]
  expect answer.lines()[0] == summary.join(" ")

  // The comments come just before the JACKs, which are all together.
  comments = after.jacks().map(it => "\n  # jack {label(it.0)} for {label(it.1)}")
  expect answer.contains((comments + jacked.map(piece => "\n  JACK {label(piece)}")).join(""))
  expect answer.count("#") == comments.size

  check_guide(frame, after)
  jacked.size
}

pub fn check_guide(take frame: Frame, take model: Model) {
  steps = steps_in(send(edit frame, "GUIDE"))
  expect (steps[0] == "REASSEMBLE") == (frame.mode is not :reassembly)

  var undone = List<(Int, Int)>()  // The dismantling that the guide is the reverse of.
  for step in steps {
    send_all(edit frame, [step])
    if step.words().list() is ["RETURN", name, way, ..] {
      undone.insert(0, (piece_named(name), way_named(way) ^ 1))
    }
  }

  expect send(edit frame, "STATUS") == "OK survey mode, 0 of 6 out, 0 props"

  // It sends a piece through what it rests on or carries only if it can't do without that.
  var out = Set<Int>(), forced = Set<Int>()
  for (piece, way) in undone {
    if model.collides(out, piece, way) { forced.add(piece) }
    out.add(piece)
  }

  expect model.excused.has_all(forced) and model.needs_just(forced)
  model.excused = forced

  // It changes the order, or sends a piece by a path that nobody has tried, only if it has to.
  if model.allows_in_order(model.paths) { expect undone == model.paths }
  if model.allows_in_some_order(Set(), model.paths) {
    expect undone.sorted() == model.paths.sorted()
  }
}

fn steps_in(answer: Str) -> List<Text> {
  answer.lines()[1..].map(line => Text(line.trim())).filter(line => not line.starts_with("#"))
}

// The pieces that these steps name after the verb.
fn pieces_in(steps: [Text], verb: Str) -> List<Int> {
  steps.filter(step => step.starts_with(verb)).map(step => piece_named(step.words().list()[1]))
}
