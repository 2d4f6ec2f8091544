import ./frame { Frame }
import ./helpers { loose_timbers, pair_after, porch_after }
import ./refusal { Refusal }

fn rising(frame: Frame, name: Name) -> List<Name> {
  frame.rising_with(name, index_of(frame.survey)).keys().sorted()
}

test "what rests on a rising piece rises too, even if it's propped, but not if it's out" {
  lines: List<Str> = ["WORK", "REMOVE pin south to tray", "PROP strut for beam"]
  expect rising(porch_after(lines), "beam") == ["beam", "strut"]
  expect rising(porch_after(lines), "right") == ["beam", "right", "strut"]
  expect rising(porch_after(lines + ["REMOVE strut up to yard"]), "beam") == ["beam"]
}

test "a peg rises with what it goes through, and lifts the rest of that" {
  expect rising(porch_after([]), each("beam", "left", "pin")) == ["beam", "left", "pin", "strut"]
}

test "a timber that hangs on a peg rises with it, but doesn't lift it" {
  frame = loose_timbers(
    ["post"],
    ["PEG pin head south mark up through post", "TIMBER hanger head up mark south on pin"],
  )
  expect rising(frame, "post") == ["hanger", "pin", "post"]
  expect rising(frame, "hanger") == ["hanger"]
}

test "a joint lifts its other piece unless it lets the rising one go up, whichever is named first" {
  frame = loose_timbers(["a", "b"], [each("JOINT a b up east", "JOINT b a down west")])
  expect rising(frame, "a") == ["a"] and rising(frame, "b") == ["a", "b"]
}

test "the ground can't rise, whether it holds a joint or a peg" {
  (line, held) = each(
    ("JOINT beam ground east", "beam"),
    ("PEG stake head up mark south through post ground", "stake"),
  )
  expect rising(pair_after([line]), "post") fails Refusal.blocked("post", [:grounded(held)])
}
