// Compares the console with the slow model in model/, on small random frames.
import random
import ./helpers { send }
import ./model/model { earth, label, piece_count, piece_named }
import ./model/generators {
  is_answer, older_repair, random_frame, random_frame_or_hall, random_step,
}
import ./model/checks {
  check_guide, check_jack_plan, check_plan, check_raised_status, check_why, try_correction,
  try_older_step, try_step,
}

test "steps, explanations, plans and guides agree with the model" {
  set_time_limit(120s)
  var plan_count = 0, locked_count = 0, removal_count = 0
  for seed in 0..300 {
    var rng = random.new(u64(seed))
    var (frame, model) = random_frame(edit rng)
    for _ in 0..5 {
      target = rng.below(piece_count)
      if not model.out.has(target) {
        if check_plan(frame, model, target) { plan_count += 1 } else { locked_count += 1 }
      }

      for _ in 0..40 { try_step(edit frame, edit model, edit rng) }
      for piece in 0..piece_count { check_why(frame, model, piece) }
      check_guide(frame, model)
      removal_count += model.out.size
    }
  }

  // The random frames have to be neither all loose nor all locked.
  expect plan_count > 300 and locked_count > 100 and removal_count > 1_000
}

test "every JOINT with except agrees with the model, whichever way the two things meet" {
  var bad_count = 0
  for seed in 0..8 {
    var rng = random.new(u64(seed))
    (frame, model) = random_frame(edit rng, is_upright: true)
    for piece in 0..=earth {
      for other in 0..=earth {
        for way_bits in 1..63 {
          (line, answer, _) = model.joining(piece, other, way_bits, is_except: true)
          var joined = copy frame
          expect is_answer(send(edit joined, line), answer)
          if piece != other and answer == "ERR bad:" { bad_count += 1 }
        }
      }
    }
  }

  expect bad_count > 50
}

test "with jacks too, steps, explanations, plans and guides agree with the model" {
  set_time_limit(120s)
  var raised_count = 0, between_count = 0
  for seed in 0..600 {
    var rng = random.new(u64(seed))
    var (frame, model) = random_frame_or_hall(edit rng, seed)
    for _ in 0..5 {
      for _ in 0..40 { try_step(edit frame, edit model, edit rng, has_jacks: true) }
      target = rng.below(piece_count)
      if not model.out.has(target) { _ = check_plan(frame, model, target) }
      for piece in 0..piece_count { check_why(frame, model, piece) }
      check_raised_status(frame, model)
      check_guide(frame, model)
      if not model.raised.is_empty() { raised_count += 1 }
      if 0 < model.earlier.size < model.out.size { between_count += 1 }
    }
  }

  // Work has to be raised often, and with pieces that came out both before and after.
  expect raised_count > 500 and between_count > 100
}

test "PLAN JACK finds a plan whenever the model does, with no removal or JACK to spare" {
  set_time_limit(120s)
  var jacked_count = 0, several_count = 0
  for seed in 0..1_000 {
    var rng = random.new(u64(seed))
    var (frame, model) = random_frame_or_hall(edit rng, seed)
    for _ in 0..2 {
      for target in 0..piece_count {
        if model.out.has(target) { continue }
        jack_count = check_jack_plan(frame, model, target)
        if jack_count > 0 { jacked_count += 1 }
        if jack_count > 1 { several_count += 1 }
      }

      for _ in 0..15 { try_step(edit frame, edit model, edit rng, has_jacks: true) }
    }
  }

  expect jacked_count > 500 and several_count > 50
}

test "an older repair can always be finished, and uses a closed way only if it has to" {
  set_time_limit(120s)
  has_jacks = each(false, true)
  var forced_count = 0, choice_count = 0
  for seed in 0..1_000 {
    var rng = random.new(u64(seed))
    var (frame, model) = older_repair(edit rng)
    if model.least_excuses().size > 1 { choice_count += 1 }
    for _ in 0..3 {
      check_guide(frame, model)
      for _ in 0..30 {
        step = random_step(model, edit rng, has_jacks)
        if try_older_step(edit frame, edit model, step) { forced_count += 1 }
      }
    }
  }

  // Enough of the repairs have to need an excuse, and some to have a choice of whose.
  expect forced_count > 30 and choice_count > 10
}

test "with joints corrected as the work goes on, everything still agrees with the model" {
  set_time_limit(120s)
  var counts = Map<Text, Int>(), between_count = 0
  for seed in 0..400 {
    var rng = random.new(u64(seed))
    var (frame, model) = random_frame_or_hall(edit rng, seed)
    for _ in 0..5 {
      for _ in 0..10 {
        for _ in 0..4 { try_step(edit frame, edit model, edit rng, has_jacks: true) }
        counts.increment(try_correction(edit frame, edit model, edit rng))
      }

      target = rng.below(piece_count)
      if not model.out.has(target) {
        _ = check_plan(frame, model, target)
        _ = check_jack_plan(frame, model, target)
      }

      for piece in 0..piece_count { check_why(frame, model, piece) }
      check_raised_status(frame, model)
      check_guide(frame, model)
      if 0 < model.earlier.size < model.out.size { between_count += 1 }
    }
  }

  expect counts["OK"] > 5_000 and counts["ERR raised:"] > 200 and counts["ERR blocked:"] > 200
  expect between_count > 50
}

test "an older repair can be finished after corrections, which never add to its excuses" {
  set_time_limit(120s)
  var counts = Map<Text, Int>()
  for seed in 0..1_000 {
    var rng = random.new(u64(seed))
    var (frame, model) = older_repair(edit rng)

    // Which of the least sets is used is the program's choice. It stays while work is raised.
    for _ in 0..6 {
      excused = Set.of(frame.excused().map(name => piece_named(name)))
      if excused.is_empty() { break }
      expect model.needs_just(excused)

      var raised_frame = copy frame, raised_model = copy model
      _ = try_older_step(
        edit raised_frame,
        edit raised_model,
        "JACK {label(rng.below(piece_count))}",
      )
      _ = try_correction(edit raised_frame, edit raised_model, edit rng, excused)
      check_guide(raised_frame, raised_model)

      counts.increment(try_correction(edit frame, edit model, edit rng, excused))
      check_guide(frame, model)
      for _ in 0..3 {
        _ = try_older_step(edit frame, edit model, random_step(model, edit rng))
      }
    }
  }

  expect counts["OK"] > 200 and counts["ERR blocked:"] > 30
}
