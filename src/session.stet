// What one connection remembers, and where each of its requests goes. A change gets its reply only
// once it's on disk.
import server/rules
import ./commands
import ./names { Name }
import ./protocol { Request }
import ./queries
import ./refusal { Refusal }
import ./reply
import ./state { database, State }

pub type Session { frame_name: Name? = none }

pub fn Session.new() -> Session { Session {} }

// Returns the reply.
pub fn Session.respond(edit self, request: Request) -> Text {
  match request {
    :help => help()
    :quit => reply.ok("goodbye")
    :list_frames => list_frames()
    :new_frame(name) => {
      save(state => state.add_frame(name))
      @open(name)
    }
    :open_frame(name) => @open(name)
    :query(query) => queries.run(database.state().frame(@open_name()), query)
    :command(command) => {
      name = @open_name()
      save(state => commands.run(edit state.frame_to_edit(name), command))
    }
  }
}

fn Session.open(edit self, name: Name) -> Text {
  mode = database.state().frame(name).mode
  @frame_name = name
  reply.ok("{name} is open, in {mode.name} mode")
}

fn Session.open_name(self) -> Name { @frame_name else fail Refusal.no_open_frame }

fn help() -> Text {
  reply.ok("commands", protocol.manual.map(((form, purpose)) => "{form.pad_end(44)} {purpose}"))
}

fn list_frames() -> Text {
  lines = database.state().frames.all().map(row => "{row.key()} {row.value().mode.name}")
  reply.ok(lines.size.with_noun("frame", "frames"), lines)
}

// Runs `change` on a draft of the State, which is discarded if it fails, and waits until the edits
// are on disk.
fn save<T: Copy + Owned>(change: pure fn(edit State) -> T fails Refusal uses nothing) -> T {
  database.change(rules.no_caller(), (state, _) => change(edit state))
}
