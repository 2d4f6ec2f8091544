// Handles one connection: it reads each line, and sends the reply.
import error
import net
import server/listener
import ./protocol
import ./refusal { Refusal }
import ./reply { Reply }
import ./session { Session }

const max_line_bytes = 4_096

pub const options: listener.Options = listener.Options {
  idle_timeout: 4h,  // Lifting out one beam can take hours.
  read_timeout: 5m,
  shutdown_timeout: 4s,
  memory_per_connection: 32 << 20,  // A rehearsal of the largest frame, and a reply about it.
}

pub fn handle_connection(edit connection: listener.Connection) {
  connection.send(reply.ok("timber frame dismantling guide; HELP lists the commands").encode())
  var session = Session(), line = next_line(edit connection)

  // A client that doesn't begin with a command may be speaking another protocol, so its later lines
  // mustn't run. After that, a line that isn't a command is a carpenter's typing mistake.
  if protocol.is_foreign(line) {
    return connection.send(reply.refused(:not_a_command).encode())
  }

  loop {
    (answer, next) = answer_line(edit session, line)
    connection.send(answer.encode())
    if next is :hang_up { return }
    line = next_line(edit connection)
  }
}

type Next = read_on | hang_up

fn answer_line(edit session: Session, line: [u8]) -> (Reply, Next) {
  request = protocol.parse(line) catch refusal {
    session.note_refusal(protocol.intent_of(line))
    return (reply.refused(refusal), :read_on)
  }

  answer = session.respond(request) catch e {
    match e {
      Refusal(refusal) => reply.refused(refusal)
      error.Error(failure) => return (report_unsaved(failure), :hang_up)
    }
  }

  (answer, if request is :quit { :hang_up } else { :read_on })
}

// The next line that needs a reply, without any byte order mark.
fn next_line(edit connection: listener.Connection) -> List<u8> {
  loop {
    connection.mark_idle()
    received = connection.read_line(max_line_bytes) catch reason {
      if reason is :closed | :idle | :draining and is_cut_command(connection.buffered()) {
        connection.send(reply.error("cut", "the last line had no newline, and wasn't run").encode())
        connection.mark_idle()
      }

      fail reason
    }

    line = protocol.without_byte_order_mark(received)
    if not protocol.is_ignored(line) { return line }
  }
}

// Whole lines are left unread only if the listener has turned away another protocol.
fn is_cut_command(unread: [u8]) -> Bool {
  not unread.has('\n') and not protocol.is_ignored(protocol.without_byte_order_mark(unread))
}

pub fn send_goodbye(socket: net.Conn, reason: listener.EndReason) {
  goodbye = match reason {
    :full => reply.error("busy", "the server has no room for another connection")
    :too_long => reply.error("long", "a line can't be over {max_line_bytes} bytes")
    :draining | :idle | :stopped(_) | :closed | :aborted => return
  }

  _ = Net.write(socket, goodbye.encode())
}

fn report_unsaved(failure: error.Error) -> Reply {
  Log.line("can't save a change: {failure}")
  if failure.had_no_effect() {
    return reply.error("down", "that wasn't saved; try again later")
  }

  reply.error("unsure", "that may not have been saved; check before you go on")
}
