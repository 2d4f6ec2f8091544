// How lines are read, and when a connection ends.
import server/scenarios { checkpoint, close, send_sigterm, wait, write_bytes }
import /src/protocol
import /src/main { byte_order_mark, greeting, restart, send, send_all, send_last, with_server }

with scenarios

test "a client that doesn't begin with a command is cut off, and its later lines aren't run" {
  with_server(() => {
    reply = write_bytes("stranger", "EHLO example\nNEW gate\n", 1s)
    expect reply.bytes() == "{greeting}ERR unknown: that isn't a command; HELP lists them\n\n"
    expect reply.is_closed()
    expect send("ann", "FRAMES") == "OK 0 frames"
  })
}

test "a carpenter's typing mistakes leave the connection open, and QUIT closes it" {
  with_server(() => {
    expect send("ann", "\r\n  # a comment\nNEW") == "ERR usage: NEW frame"
    expect send("ann", "HELP\r").starts_with("OK commands\n  FRAMES ")
    expect send("ann", "FRAMSE").starts_with("ERR unknown")
    expect send("ann", "NEW a\u{1b}b").starts_with("ERR bad")
    expect send_last("ann", "QUIT\nNEW gate") == "OK goodbye"
  })
}

test "a typing mistake after a malformed first command leaves the connection open" {
  first = each("OPEN", "NEW main hall")
  with_server(() => {
    expect send("ann", first).starts_with("ERR usage:")
    expect send("ann", "HLEP").starts_with("ERR unknown:")
    expect send("ann", "FRAMES") == "OK 0 frames"

    expect write_bytes("bo", "# a comment\nHLEP\n", 1s).is_closed()
    expect write_bytes("cy", "DELETE /x HTTP/1.1\nHost: x\n\nNEW evil\n", 1s).is_closed()
    expect send("ann", "FRAMES") == "OK 0 frames"
  })
}

test "whatever the lines, ERR unknown closes a connection only on the first that gets a reply" {
  kinds = [
    ("", ""),
    ("# a comment", ""),
    ("FRAMES", "OK"),
    ("STATUS", "ERR closed:"),
    ("OPEN", "ERR usage:"),
    ("REMOVE post sideways", "ERR bad:"),
    ("OPEN HTTP/1.1", "ERR missing:"),
    ("HLEP", "ERR unknown:"),
    ("ＮＥＷ gate", "ERR unknown:"),
  ]
  opening = [kinds[each(0..kinds.size)], kinds[each(0..kinds.size)], ("HLEP", "ERR unknown:")]
  with_server(() => {
    var has_had_reply = false
    for (line, code) in opening {
      reply = write_bytes("ann", "{line}\n", 1s)
      expect reply.bytes().starts_with(code)
      expect reply.is_closed() == (code == "ERR unknown:" and not has_had_reply)
      if reply.is_closed() { break }
      if code != "" { has_had_reply = true }
    }
  })
}

// The listener turns most of these away itself, but not one that has anything before its method.
test "an HTTP request runs none of its lines, even if its method is a command" {
  lead = each("", "\r\n", byte_order_mark)
  target = each("/x", "http://x/", "/a b")
  methods = protocol.manual.map(entry => entry.0.cut(' ').0) + ["GET", "POST", "delete"]
  with_server(() => {
    for at, method in methods {
      request = "{lead}{method} {target} HTTP/1.1\r\nHost: x\r\n\r\nNEW evil\n"
      expect write_bytes("browser-{at}", request, 1s).is_closed()
      close("browser-{at}")
    }

    expect send("ann", "FRAMES") == "OK 0 frames"
  })
}

test "a line that's too long ends the connection" {
  with_server(() => {
    expect send_last("ann", "NEW {"a".repeat(5_000)}")
      == "ERR long: a line can't be over 4096 bytes"
  })
}

test "a line may have 4,096 bytes, counting any byte order mark" {
  (mark, room) = each(("", 4_096), (byte_order_mark, 4_093))
  with_server(() => {
    expect send("ann", mark + "FRAMES".pad_end(room)) == "OK 0 frames"
    expect send_last("ann", mark + "FRAMES".pad_end(room + 1)).starts_with("ERR long:")
  })
}

test "a line that's cut off by a dropped connection isn't run" {
  with_server(() => {
    _ = write_bytes("ann", "NEW ga", 1s)
    close("ann")
    expect send("bo", "FRAMES") == "OK 0 frames"
  })
}

test "a command that's left without its newline gets ERR cut, whenever the server gives up on it" {
  (line, is_command) =
    each(("NEW ga", true), ("QUIT\r", true), (" # NEW ga", false), (" \r", false))
  (mark, is_shutdown) = (each("", byte_order_mark), each(false, true))
  with_server(() => {
    _ = write_bytes("ann", "FRAMES\n{mark}{line}", 1s)
    if is_shutdown { send_sigterm() } else { wait(6m) }
    reply = write_bytes("ann", "", 1s)
    expect if is_command { reply.bytes().starts_with("ERR cut:") } else { reply.bytes().is_empty() }
    expect reply.is_closed()

    if is_shutdown { restart() }
    expect send("bo", "FRAMES") == "OK 0 frames"
  })
}

test "a byte order mark makes no difference to any kind of line" {
  marks = byte_order_mark.repeat(each(1, 2))  // An empty file may be joined on before another.
  others: List<Text> = ["", " \r", "# a comment", "NEW gate", " STATUS", "HLEP", "ＮＥＷ shed"]
  forms = protocol.manual.map(entry => entry.0).filter(form => form != "QUIT")
  lines = others + forms.flat_map(form => [Text("OPEN gate"), form]) + ["DELETE gate"]
  with_server(() => {
    plain = lines.map(line => send("ann", line))
    expect send("ann", "FRAMES") == "OK 0 frames"
    expect lines.map(line => send("bo", marks + line)) == plain
  })
}

test "a rehearsal outlasts a long silence, but not one of four hours" {
  with_server(() => {
    send_all("ann", ["NEW gate", "REHEARSE"])
    wait(3h + 55m)
    expect send("ann", "STATUS") == "OK (rehearsal) work mode, 0 of 0 out, 0 props"
    wait(4h + 5m)
    expect write_bytes("ann", "", 1s).is_closed()
  })
}

test "a shutdown doesn't wait for an idle client" {
  with_server(() => {
    expect send("ann", "FRAMES") == "OK 0 frames"
    since = checkpoint()
    send_sigterm()
    expect since.exit_codes() == [0]
    expect checkpoint().at - since.at < 1000
  })
}
