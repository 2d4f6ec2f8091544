import /src/helpers { gate_after, send }

test "a blocked removal lists everything in its way" {
  var frame = gate_after(["WORK"])
  expect send(edit frame, "REMOVE beam east to yard") == """
    ERR blocked: beam can't move
      its joint with east only lets it go up
      strut rests on it; remove that, or PROP strut for beam
      peg pin locks it
    """
  expect send(edit frame, "REMOVE pin north to tray")
    == "ERR blocked: pin can't move\n  it's a peg, and only goes south"
}

test "WHY explains every direction" {
  var frame = gate_after(["WORK", "REMOVE cap up to yard"])
  expect send(edit frame, "WHY beam") == """
    OK beam can't move
      any way: strut rests on it; remove that, or PROP strut for beam
      any way: peg pin locks it
      up: its joints allow it
      down: its joint with west only lets it go up or east
      down: its joint with east only lets it go up
      north: its joint with west only lets it go up or east
      north: its joint with east only lets it go up
      south: its joint with west only lets it go up or east
      south: its joint with east only lets it go up
      east: its joint with east only lets it go up
      west: its joint with west only lets it go up or east
      west: its joint with east only lets it go up
    """
  expect send(edit frame, "WHY pin").starts_with("OK pin can come out going south\n")
  expect send(edit frame, "WHY roof").starts_with("ERR missing")
}
