// Lets a scene run the real main on a simulated network, disk and clock, and type at it. The scenes
// are in scenes/.
import server/scenarios { close, start, write_bytes }

with scenarios

pub const greeting = "OK timber frame dismantling guide; HELP lists the commands\n\n"

pub const byte_order_mark = "\u{feff}"

// The way round that a timber lies, where that doesn't matter.
pub const upright = "head up mark south"

pub const carpenters: List<Text> = ["ann", "bo"]

// Starts the server and connects the carpenters.
pub fn with_server(scenario: fn()) {
  scenarios.run(main, settings: ["--listen", "127.0.0.1:8090"], () => {
    for name in carpenters { connect(name) }
    scenario()
  })
}

// Starts it again once it has stopped, and gives the carpenters new connections.
pub fn restart() {
  start([])
  for name in carpenters { reconnect(name) }
}

fn connect(connection: Str) { expect write_bytes(connection, "", 10s).bytes() == greeting }

pub fn reconnect(connection: Str) {
  close(connection)
  connect(connection)
}

// Returns the reply, without the empty line at its end. The connection has to be open already, and
// to stay so. A write to a closed one would open another, but that one's greeting gives it away.
pub fn send(connection: Str, line: Str) -> Text {
  reply = write_bytes(connection, "{line}\n", 10s)
  expect not reply.bytes().starts_with(greeting) and not reply.is_closed()
  reply.bytes().utf8_lossy().trim_suffix("\n\n")
}

// The same, but the server has to close the connection after its reply.
pub fn send_last(connection: Str, line: Str) -> Text {
  reply = write_bytes(connection, "{line}\n", 10s)
  expect not reply.bytes().starts_with(greeting) and reply.is_closed()
  reply.bytes().utf8_lossy().trim_suffix("\n\n")
}

pub fn send_all(connection: Str, lines: [Str]) {
  for line in lines { expect send(connection, line).starts_with("OK") }
}

// Leaves the new frame open, in survey mode.
pub fn new_frame(connection: Str, name: Str, survey: [Text]) {
  send_all(connection, ["NEW {name}"])
  send_all(connection, survey.map(line => line[..]))
}
