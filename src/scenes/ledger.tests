// Compares the server's records with a plain ledger. The frames here are loose timbers, so nothing
// blocks a step. src/commands.tests checks what does.
import random
import server/scenarios { kill, power_loss }
import /src/main { carpenters, restart, send, send_all, upright, with_server }

with scenarios

const halls: List<Text> = ["east-hall", "west-hall"]
const timbers: List<Text> = ["sill", "post"]

type Entry { piece: Text, place: Text, new_wood: (Text, Text)? = none }

// What STATUS and REPAIRS should say of one frame.
type Ledger {
  mode: Text = "survey",
  damaged: Text? = none,
  out: List<Entry> = [],
  repairs: List<Text> = [],
  fitted: List<(Text, Text)> = [],  // Each piece and the label that was fitted as it.
}

fn Ledger.status(self) -> Text {
  var text = "{@mode} mode, {@out.size} of 2 out, 0 props"
  if @damaged is some(piece) { text.add("\n  {piece} is the damaged piece") }
  for entry in @out {
    text.add("\n  {entry.piece} is out, at {entry.place}")
    if entry.new_wood is some((label, place)) {
      text.add("; its replacement {label} is at {place}")
    }
  }

  text
}

fn Ledger.history(self) -> Text {
  @repairs.size.with_noun("repair", "repairs") + @repairs.map(line => "\n  {line}").join("")
}

fn Ledger.allows_label(self, piece: Str, label: Str) -> Bool {
  waiting = @out.filter_map(entry => (copy entry.piece, (try entry.new_wood).0))
  owners = (waiting + @fitted).filter(it => it.1 == label).map(it => it.0)
  label != "ground" and (owners + timbers.filter(it => it == label)).all(owner => owner == piece)
}

// Returns whether the line should be accepted.
fn Ledger.record(edit self, line: Str, is_rehearsal: Bool) -> Bool {
  words = line.words().list()
  at = @out.find_where(entry => words.get(1) == entry.piece[..])
  match (words[..], at) {
    (["WORK"], _) => @mode = "work"
    (["REASSEMBLE"], _) if @mode != "survey" => @mode = "reassembly"
    (["FINISH"], _) if @mode == "reassembly" and @out.is_empty() =>
      (@mode, @damaged) = ("survey", none)
    (["DAMAGED", piece], _) => @damaged = Text(piece)
    (["REMOVE", piece, _, "to", place], none) if @mode == "work" =>
      @out.push(Entry { piece, place })
    (["REMOVE", piece, _], none) if @mode == "work" and is_rehearsal =>
      @out.push(Entry { piece, place: "the rehearsal yard" })
    (["STORE", _, "at", place], some(index)) => @out[index].place = place
    (["REPLACE", piece, "with", label, "at", place], some(index)) if @allows_label(piece, label) =>
      @out[index].new_wood = (Text(label), Text(place))
    (["KEEP", _], some(index)) => @out[index].new_wood = none
    (["RETURN", piece, ..], some(index)) if @mode == "reassembly" => {
      entry = @out.remove(index)
      if entry.new_wood is some((label, _)) {
        @repairs.push("{label} was fitted as {piece}; the old piece is at {entry.place}")
        @fitted.push((piece, label))
      }
    }
    else => return false
  }

  true
}

// Places have the turn's number, so that one can't be taken for another. Some labels recur.
fn random_command(edit rng: random.Rng, turn: Int) -> Text {
  piece = timbers[rng.below(timbers.size)]
  match rng.below(18) {
    0 | 1 => "WORK"
    2 | 3 => "REASSEMBLE"
    4 | 5 => "FINISH"
    6 => "DAMAGED {piece}"
    7 | 8 => "REMOVE {piece} up to rack-{turn}"
    9 => "REMOVE {piece} up"
    10 => "STORE {piece} at loft-{turn}"
    11..=14 => {
      labels = timbers + ["ground", "oak", "oak", "elm", "elm", "new-{turn}"]
      "REPLACE {piece} with {labels[rng.below(labels.size)]} at bench-{turn}"
    }
    15 => "KEEP {piece}"
    else => "RETURN {piece} down {upright}"
  }
}

// `hall` is where the carpenter's real steps go.
type Seat { hall: Size? = 0, rehearsal: Ledger? = none }

type Site { ledgers: List<Ledger>, seats: List<Seat> }

// Restarts the server, or has one carpenter send a line.
fn Site.take_turn(edit self, edit rng: random.Rng, turn: Int) {
  who = rng.below(carpenters.size)
  edit seat = @seats[who]

  // One who has no frame soon opens one, so that most turns are of use.
  has_no_frame = seat.hall is none and seat.rehearsal is none
  choice = if has_no_frame and rng.below(2) == 0 { 1 } else { rng.below(40) }
  (line, is_accepted) = match choice {
    0 => return @restart(is_power_lost: rng.below(2) == 0)
    1 => {
      hall = Size(rng.below(halls.size))
      seat.hall = if seat.rehearsal is none { hall } else { none }
      ("OPEN {halls[hall]}", seat.rehearsal is none)
    }
    2 | 3 => {
      is_begun = seat.rehearsal is none and seat.hall is not none
      if is_begun and seat.hall is some(hall) {
        real = @ledgers[hall]
        seat.rehearsal = if real.mode == "survey" { Ledger { ..real, mode: "work" } } else { real }
      }

      (Text("REHEARSE"), is_begun)
    }
    4..=7 => (Text("END"), seat.rehearsal.take() is not none)
    8 => {
      mistakes = ["OPEN nowhere", "OPEN", "NEW east-hall", "NEW main hall", "REHEARSE east-hall"]
      mistake = mistakes[rng.below(mistakes.size)]
      if seat.rehearsal is none or not mistake.starts_with("REHEARSE") { seat.hall = none }
      (Text(mistake), false)
    }
    else => {
      command = random_command(edit rng, turn)
      is_allowed = if edit seat.rehearsal is some(ledger) {
        ledger.record(command, is_rehearsal: true)
      } else {
        seat.hall is some(hall) and @ledgers[hall].record(command, is_rehearsal: false)
      }

      (command, is_allowed)
    }
  }

  expect send(carpenters[who], line).starts_with(if is_accepted { "OK" } else { "ERR" })
}

fn Site.restart(edit self, is_power_lost: Bool) {
  if is_power_lost { power_loss() } else { kill() }
  restart()
  for who, name in carpenters {
    hall = @seats[who].hall else 0
    send_all(name, ["OPEN {halls[hall]}"])
    @seats[who] = Seat { hall }
  }
}

fn Site.expect_agreement(self) {
  for who, seat in @seats {
    ledger = (seat.rehearsal else seat.hall.map(hall => @ledgers[hall])) else {
      expect send(carpenters[who], "STATUS").starts_with("ERR closed:")
      continue
    }

    status = if seat.rehearsal is none { "OK" } else { "OK (rehearsal)" }
    expect send(carpenters[who], "STATUS") == "{status} {ledger.status()}"
    expect send(carpenters[who], "REPAIRS") == "{status} {ledger.history()}"
  }
}

test "through many repairs, rehearsals and restarts, each carpenter sees what a ledger says" {
  set_time_limit(120s)
  var rng = random.new(u64(each(0..3)))
  with_server(() => {
    for hall in halls {
      send_all("ann", ["NEW {hall}"])
      for timber in timbers { send_all("ann", ["TIMBER {timber} {upright} on ground"]) }
    }

    for name in carpenters { send_all(name, ["OPEN {halls[0]}"]) }
    var site = Site { ledgers: [Ledger {}, Ledger {}], seats: [Seat {}, Seat {}] }
    for turn in 0..600 {
      site.take_turn(edit rng, turn)
      site.expect_agreement()
    }

    // The run has to be long enough for one repair to follow another.
    expect site.ledgers.any(ledger => ledger.repairs.size >= 2)
  })
}
