import /src/helpers { loose_timbers, pair_after, send, send_all }

// The frame as an older version left it, with these pieces out and everything on them propped.
fn older_repair(whole: Frame, paths: [(Name, Direction)]) -> Frame {
  var out = Map<Name, Removal>(), props = Set<Prop>()
  for (name, direction) in paths {
    out[name] = Removal { direction, place: "yard" }
    for under in whole.survey.dependents(name) { props.add(Prop { under, instead_of: name }) }
  }

  Frame.restore(whole.survey, :reassembly, none, out, props, []) else panic("it stands")
}

fn return_post(edit frame: Frame, name: Str, way: Str) -> Text {
  send(edit frame, "RETURN {name} {way} head up mark south")
}

test "a post that was lowered into the ground goes back by a clear way, if it has one" {
  var frame = older_repair(pair_after([]), [("post", :down)])
  expect return_post(edit frame, "post", "up")
    == "ERR blocked: post can't move\n  it would pass through ground, which it rests on"
  expect send(edit frame, "GUIDE").contains("RETURN post south ")
}

test "with no clear way it goes back just as it came out, and can't come out that way again" {
  whole = loose_timbers(
    ["post", "wall"],
    ["TIMBER beam head east mark up on post", "JOINT post wall up down"],
  )
  var frame = older_repair(whole, [("post", :down)])
  expect send(edit frame, "WHY post").starts_with("OK post can return going up\n")
  expect return_post(edit frame, "post", "down").ends_with("through beam, which rests on it")
  expect return_post(edit frame, "post", "up") == "OK post is back, with 0 still out"
  send_all(edit frame, ["WORK"])
  expect send(edit frame, "REMOVE post down to yard").starts_with("ERR blocked:")
}

test "taking more apart can give a post a clear way, and then it has to use that" {
  var frame = older_repair(pair_after(["JOINT beam post up"]), [("post", :down)])
  send_all(edit frame, ["WORK", "REMOVE beam up to yard", "REASSEMBLE"])
  expect return_post(edit frame, "post", "up").starts_with("ERR blocked:")
  expect send(edit frame, "RETURN beam down head east mark up")
    .ends_with("post couldn't get back in after it")
  expect send(edit frame, "GUIDE").contains("RETURN post down ")
}

test "a piece whose own path has been shut since can still go back" {
  whole = loose_timbers(["post", "cap"], ["JOINT post cap down"])
  var frame = older_repair(whole, [("post", :up)])
  expect send(edit frame, "GUIDE").contains("RETURN post up ")
  expect return_post(edit frame, "post", "up").starts_with("OK")
}

test "of two pieces that can't both go in clear, the one that was sunk is excused" {
  var frame = older_repair(loose_timbers(["a", "b"], ["JOINT a b down", "JOINT b ground north"]), [
    ("a", :down),
    ("b", :north),
  ])
  expect frame.excused() == ["a"]
  expect return_post(edit frame, "a", "down").ends_with("b couldn't get back in after it")
  expect return_post(edit frame, "b", "south").starts_with("OK")
  expect return_post(edit frame, "a", "up").starts_with("OK")
}

test "an older repair takes corrections, unless another piece would have to go in by a closed way" {
  whole = loose_timbers(
    ["post", "wall", "sill"],
    ["TIMBER beam head east mark up on post", "JOINT post wall up down"],
  )
  var frame = older_repair(whole, [("post", :down), ("sill", :north)])
  send_all(edit frame, ["JOINT post wall down", "JOINT sill wall down south"])
  expect frame.excused() == ["post"]
  expect send(edit frame, "JOINT sill wall down").ends_with("way\n  sill couldn't get back in")
  expect send(edit frame, "JOINT post beam north").ends_with("way\n  post couldn't get back in")

  send_all(edit frame, ["UNJOINT post wall"])
  expect frame.excused() == []
}
