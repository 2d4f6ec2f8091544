// These tests run the real main on a simulated network, disk and clock.
import random
import server/scenarios { close, kill, power_loss, set_disk_fault, start, write_bytes }
import ./helpers { bay_survey, gate_survey, pair_survey, porch_survey }

with scenarios

pub const greeting = "OK timber frame dismantling guide; HELP lists the commands\n\n"

pub const byte_order_mark = "\u{feff}"

// The way round that a timber lies, where that doesn't matter.
pub const upright = "head up mark south"

pub const carpenters: List<Text> = ["ann", "bo"]

// Starts the server and connects the carpenters.
pub fn with_server(scenario: fn()) {
  scenarios.run(main, settings: ["--listen", "127.0.0.1:8090"], () => {
    for name in carpenters { connect(name) }
    scenario()
  })
}

// Starts it again once it has stopped, and gives the carpenters new connections.
pub fn restart() {
  start([])
  for name in carpenters { reconnect(name) }
}

fn connect(connection: Str) { expect write_bytes(connection, "", 10s).bytes() == greeting }

fn reconnect(connection: Str) {
  close(connection)
  connect(connection)
}

// Returns the reply, without the empty line at its end. The connection has to be open already, and
// to stay so. A write to a closed one would open another, but that one's greeting gives it away.
pub fn send(connection: Str, line: Str) -> Text {
  reply = write_bytes(connection, "{line}\n", 10s)
  expect not reply.bytes().starts_with(greeting) and not reply.is_closed()
  reply.bytes().utf8_lossy().trim_suffix("\n\n")
}

// The same, but the server has to close the connection after its reply.
pub fn send_last(connection: Str, line: Str) -> Text {
  reply = write_bytes(connection, "{line}\n", 10s)
  expect not reply.bytes().starts_with(greeting) and reply.is_closed()
  reply.bytes().utf8_lossy().trim_suffix("\n\n")
}

// Has Ann send a line while something fails: the test runs many times, with a crash, a power loss
// or a disk fault at each write in turn. Returns any reply, and gives Bo a new connection.
fn send_through_faults(line: Str) -> Text {
  reply = simulate(() => write_bytes("ann", "{line}\n", 10s).bytes())
  reconnect("bo")
  reply.utf8_lossy().trim_prefix(greeting)
}

pub fn send_all(connection: Str, lines: [Str]) {
  for line in lines { expect send(connection, line).starts_with("OK") }
}

// Leaves the new frame open, in survey mode.
pub fn new_frame(connection: Str, name: Str, survey: [Text]) {
  send_all(connection, ["NEW {name}"])
  send_all(connection, survey.map(line => line[..]))
}

test "frames are shared, and survive a power failure" {
  with_server(() => {
    expect send("ann", "NEW gate") == "OK gate is open, in survey mode"
    expect send("bo", "new gate") == "ERR exists: the name gate is in use"
    power_loss()
    restart()
    expect send("bo", "FRAMES") == "OK 1 frame\n  gate survey"
  })
}

test "a change that can't be saved isn't confirmed or shown" {
  with_server(() => {
    set_disk_fault(:full)
    expect send_last("ann", "NEW gate") == "ERR down: that wasn't saved; try again later"
    expect send("bo", "FRAMES") == "OK 0 frames"
  })
}

test "a change that may have been saved isn't called lost, and the lines after it aren't run" {
  with_server(() => {
    set_disk_fault(:error)
    expect send_last("ann", "NEW gate\nFRAMES")
      == "ERR unsure: that may not have been saved; check before you go on"
  })
}

test "whatever fails, a removal is recorded whole or not at all, and a confirmed one is kept" {
  with_server(() => {
    send_all("ann", ["NEW gate", "TIMBER post head up mark south on ground", "WORK"])
    reply = send_through_faults("REMOVE post up to yard")

    send_all("bo", ["OPEN gate"])
    status = send("bo", "STATUS")
    was_saved = status == "OK work mode, 1 of 1 out, 0 props\n  post is out, at yard"
    was_dropped = status == "OK work mode, 0 of 1 out, 0 props"
    expect (was_saved and not reply.starts_with("ERR down"))
      or (was_dropped and not reply.starts_with("OK"))
  })
}

test "a repair carries on where it was after a power failure" {
  with_server(() => {
    new_frame("ann", "gate", gate_survey)
    send_all("ann", [
      "DAMAGED beam",
      "WORK",
      "REMOVE pin south to tray",
      "REMOVE cap up to yard",
      "PROP strut for beam",
      "REMOVE beam up to shop",
      "REPLACE beam with new at bench",
    ])
    questions = ["STATUS", "GUIDE", "PIECES", "SHOW beam"]
    answers = questions.map(line => send("ann", line))

    power_loss()
    restart()
    expect send("bo", "OPEN gate") == "OK gate is open, in work mode"
    expect questions.map(line => send("bo", line)) == answers
  })
}

test "one new timber can't be fitted in two places, even after a restart" {
  with_server(() => {
    send_all("ann", [
      "NEW gate",
      "TIMBER left {upright} on ground",
      "TIMBER right {upright} on ground",
    ])
    send_all("ann", ["WORK", "REMOVE left up to yard", "REMOVE right up to yard"])
    send_all("ann", ["REPLACE left with n1 at bench", "REPLACE left with n1 at bench"])
    for label in ["n1", "left", "ground"] {
      expect send("ann", "REPLACE right with {label} at bench").starts_with("ERR exists:")
    }

    send_all("ann", ["KEEP left", "REPLACE right with n1 at bench"])
    send_all("ann", ["REASSEMBLE", "RETURN right down {upright}"])
    expect send("ann", "REPLACE left with n1 at bench").starts_with("ERR exists:")

    kill()
    restart()
    send_all("bo", ["OPEN gate"])
    expect send("bo", "REPLACE left with n1 at bench").starts_with("ERR exists:")
    send_all("bo", ["REPLACE left with left at bench"])
  })
}

test "raised work survives a restart" {
  with_server(() => {
    new_frame("ann", "porch", porch_survey)
    send_all("ann", ["WORK", "REMOVE pin south to tray", "JACK beam", "REMOVE left up to yard"])
    power_loss()
    restart()
    send_all("bo", ["OPEN porch"])
    expect send("bo", "STATUS") == """
      OK work mode, 2 of 5 out, 0 props
        left is the damaged piece
        pin is out, at tray
        left is out, at yard
        beam is raised
        strut is raised
        beam is jacked for left
        beam is jacked for right
      """

    send_all("bo", ["REASSEMBLE"])
    expect send("bo", "RETURN pin north head south mark up").starts_with("ERR raised:")
    send_all("bo", [
      "RETURN left down {upright}",
      "LOWER",
      "RETURN pin north head south mark up",
      "FINISH",
    ])
  })
}

test "whatever fails, a JACK is recorded whole or not at all, and a confirmed one is kept" {
  with_server(() => {
    send_all("ann", [
      "NEW gate",
      "TIMBER post {upright} on ground",
      "TIMBER sill {upright} on ground",
    ])
    send_all("ann", ["WORK", "REMOVE sill up to yard"])
    reply = send_through_faults("JACK post")

    send_all("bo", ["OPEN gate", "REASSEMBLE"])
    is_raised = send("bo", "SHOW post").starts_with("OK post is raised")
    expect not reply.starts_with(if is_raised { "ERR down" } else { "OK" })
    expect send("bo", "RETURN sill down {upright}")
      .starts_with(if is_raised { "ERR raised:" } else { "OK" })
  })
}

test "corrected joints survive a restart" {
  with_server(() => {
    new_frame("ann", "bay", bay_survey)
    send_all("ann", ["WORK", "JOINT tie left west", "JOINT tie cap except west"])
    power_loss()
    restart()
    send_all("bo", ["OPEN bay"])
    expect send("bo", "PLAN")
      == "OK remove 2 timbers and 0 pegs, and set 0 props\n  REMOVE cap up\n  REMOVE tie west"
    expect send("bo", "STATUS").starts_with("OK work mode, 0 of 5 out, 0 props\n")
  })
}

test "ruling out one direction doesn't open the way through a propped beam" {
  with_server(() => {
    new_frame("ann", "gate", pair_survey)
    send_all("ann", ["DAMAGED post", "WORK", "PROP beam for post"])
    expect send("ann", "JOINT post beam except north")
      == "OK post slides free of beam going down or south or east or west"
    expect send("ann", "PLAN").lines()[1..] == ["  REMOVE post south"]
    expect send("ann", "REMOVE post up to yard")
      .starts_with("ERR blocked: post can't move\n  its joint with beam only lets it go ")

    kill()
    restart()
    send_all("bo", ["OPEN gate"])
    expect send("bo", "SHOW post").lines().has("  JOINT post beam down south east west")
  })
}

test "whatever fails, a confirmed correction is kept, and the repair is as it was" {
  with_server(() => {
    send_all("ann", [
      "NEW gate",
      "TIMBER post {upright} on ground",
      "WORK",
      "REMOVE post up to yard",
    ])
    reply = send_through_faults("JOINT post ground east")

    send_all("bo", ["OPEN gate"])
    is_saved = send("bo", "SHOW post").ends_with("JOINT post ground east")
    expect not reply.starts_with(if is_saved { "ERR down" } else { "OK" })
    expect send("bo", "STATUS") == "OK work mode, 1 of 1 out, 0 props\n  post is out, at yard"
    expect send("bo", "GUIDE").contains("RETURN post {if is_saved { "west" } else { "down" }} ")
  })
}

// ## The records, against a plain ledger
// The frames here are loose timbers, so nothing blocks a step. src/commands.tests models what does.

const halls: List<Text> = ["east-hall", "west-hall"]
const timbers: List<Text> = ["sill", "post"]

type Entry { piece: Text, place: Text, new_wood: (Text, Text)? = none }

// What STATUS and REPAIRS should say of one frame.
type Ledger {
  mode: Text = "survey",
  damaged: Text? = none,
  out: List<Entry> = [],
  repairs: List<Text> = [],
  fitted: List<(Text, Text)> = [],  // Each piece and the label that was fitted as it.
}

fn Ledger.status(self) -> Text {
  var text = "{@mode} mode, {@out.size} of 2 out, 0 props"
  if @damaged is some(piece) { text.add("\n  {piece} is the damaged piece") }
  for entry in @out {
    text.add("\n  {entry.piece} is out, at {entry.place}")
    if entry.new_wood is some((label, place)) {
      text.add("; its replacement {label} is at {place}")
    }
  }

  text
}

fn Ledger.history(self) -> Text {
  @repairs.size.with_noun("repair", "repairs") + @repairs.map(line => "\n  {line}").join("")
}

fn Ledger.allows_label(self, piece: Str, label: Str) -> Bool {
  waiting = @out.filter_map(entry => (copy entry.piece, (try entry.new_wood).0))
  owners = (waiting + @fitted).filter(it => it.1 == label).map(it => it.0)
  label != "ground" and (owners + timbers.filter(it => it == label)).all(owner => owner == piece)
}

// Returns whether the line should be accepted.
fn Ledger.record(edit self, line: Str, is_rehearsal: Bool) -> Bool {
  words = line.words().list()
  at = @out.find_where(entry => words.get(1) == entry.piece[..])
  match (words[..], at) {
    (["WORK"], _) => @mode = "work"
    (["REASSEMBLE"], _) if @mode != "survey" => @mode = "reassembly"
    (["FINISH"], _) if @mode == "reassembly" and @out.is_empty() =>
      (@mode, @damaged) = ("survey", none)
    (["DAMAGED", piece], _) => @damaged = Text(piece)
    (["REMOVE", piece, _, "to", place], none) if @mode == "work" =>
      @out.push(Entry { piece, place })
    (["REMOVE", piece, _], none) if @mode == "work" and is_rehearsal =>
      @out.push(Entry { piece, place: "the rehearsal yard" })
    (["STORE", _, "at", place], some(index)) => @out[index].place = place
    (["REPLACE", piece, "with", label, "at", place], some(index)) if @allows_label(piece, label) =>
      @out[index].new_wood = (Text(label), Text(place))
    (["KEEP", _], some(index)) => @out[index].new_wood = none
    (["RETURN", piece, ..], some(index)) if @mode == "reassembly" => {
      entry = @out.remove(index)
      if entry.new_wood is some((label, _)) {
        @repairs.push("{label} was fitted as {piece}; the old piece is at {entry.place}")
        @fitted.push((piece, label))
      }
    }
    else => return false
  }

  true
}

// Places have the turn's number, so that one can't be taken for another. Some labels recur.
fn random_command(edit rng: random.Rng, turn: Int) -> Text {
  piece = timbers[rng.below(timbers.size)]
  match rng.below(18) {
    0 | 1 => "WORK"
    2 | 3 => "REASSEMBLE"
    4 | 5 => "FINISH"
    6 => "DAMAGED {piece}"
    7 | 8 => "REMOVE {piece} up to rack-{turn}"
    9 => "REMOVE {piece} up"
    10 => "STORE {piece} at loft-{turn}"
    11..=14 => {
      labels = timbers + ["ground", "oak", "oak", "elm", "elm", "new-{turn}"]
      "REPLACE {piece} with {labels[rng.below(labels.size)]} at bench-{turn}"
    }
    15 => "KEEP {piece}"
    else => "RETURN {piece} down {upright}"
  }
}

// `hall` is where the carpenter's real steps go.
type Seat { hall: Size? = 0, rehearsal: Ledger? = none }

type Site { ledgers: List<Ledger>, seats: List<Seat> }

// Restarts the server, or has one carpenter send a line.
fn Site.take_turn(edit self, edit rng: random.Rng, turn: Int) {
  who = rng.below(carpenters.size)
  edit seat = @seats[who]

  // One who has no frame soon opens one, so that most turns are of use.
  has_no_frame = seat.hall is none and seat.rehearsal is none
  choice = if has_no_frame and rng.below(2) == 0 { 1 } else { rng.below(40) }
  (line, is_accepted) = match choice {
    0 => return @restart(is_power_lost: rng.below(2) == 0)
    1 => {
      hall = Size(rng.below(halls.size))
      seat.hall = if seat.rehearsal is none { hall } else { none }
      ("OPEN {halls[hall]}", seat.rehearsal is none)
    }
    2 | 3 => {
      is_begun = seat.rehearsal is none and seat.hall is not none
      if is_begun and seat.hall is some(hall) {
        real = @ledgers[hall]
        seat.rehearsal = if real.mode == "survey" { Ledger { ..real, mode: "work" } } else { real }
      }

      (Text("REHEARSE"), is_begun)
    }
    4..=7 => (Text("END"), seat.rehearsal.take() is not none)
    8 => {
      mistakes = ["OPEN nowhere", "OPEN", "NEW east-hall", "NEW main hall", "REHEARSE east-hall"]
      mistake = mistakes[rng.below(mistakes.size)]
      if seat.rehearsal is none or not mistake.starts_with("REHEARSE") { seat.hall = none }
      (Text(mistake), false)
    }
    else => {
      command = random_command(edit rng, turn)
      is_allowed = if edit seat.rehearsal is some(ledger) {
        ledger.record(command, is_rehearsal: true)
      } else {
        seat.hall is some(hall) and @ledgers[hall].record(command, is_rehearsal: false)
      }

      (command, is_allowed)
    }
  }

  expect send(carpenters[who], line).starts_with(if is_accepted { "OK" } else { "ERR" })
}

fn Site.restart(edit self, is_power_lost: Bool) {
  if is_power_lost { power_loss() } else { kill() }
  restart()
  for who, name in carpenters {
    hall = @seats[who].hall else 0
    send_all(name, ["OPEN {halls[hall]}"])
    @seats[who] = Seat { hall }
  }
}

fn Site.expect_agreement(self) {
  for who, seat in @seats {
    ledger = (seat.rehearsal else seat.hall.map(hall => @ledgers[hall])) else {
      expect send(carpenters[who], "STATUS").starts_with("ERR closed:")
      continue
    }

    status = if seat.rehearsal is none { "OK" } else { "OK (rehearsal)" }
    expect send(carpenters[who], "STATUS") == "{status} {ledger.status()}"
    expect send(carpenters[who], "REPAIRS") == "{status} {ledger.history()}"
  }
}

test "through many repairs, rehearsals and restarts, each carpenter sees what a ledger says" {
  set_time_limit(120s)
  var rng = random.new(u64(each(0..3)))
  with_server(() => {
    for hall in halls {
      send_all("ann", ["NEW {hall}"])
      for timber in timbers { send_all("ann", ["TIMBER {timber} {upright} on ground"]) }
    }

    for name in carpenters { send_all(name, ["OPEN {halls[0]}"]) }
    var site = Site { ledgers: [Ledger {}, Ledger {}], seats: [Seat {}, Seat {}] }
    for turn in 0..600 {
      site.take_turn(edit rng, turn)
      site.expect_agreement()
    }

    // The run has to be long enough for one repair to follow another.
    expect site.ledgers.any(ledger => ledger.repairs.size >= 2)
  })
}
