// What one connection remembers, and where each of its requests goes. A change gets its reply only
// once it's on disk.
import cores
import server/rules
import server/saved_state
import ./commands
import ./frame { Frame }
import ./names { Name }
import ./protocol { Intent, Query, Request }
import ./queries
import ./refusal { Refusal }
import ./reply { Reply }
import ./state { database, State }

pub type Session {
  frame_name: Name? = none,  // Where real steps go.
  rehearsal: Frame? = none,  // A private copy, which takes the open frame's commands until END.
}

pub fn Session.new() -> Session { Session {} }

pub fn Session.respond(edit self, request: Request) -> Reply {
  // **Rehearsal.** Nothing that's sent during a rehearsal is saved, and only END ends it.
  claim if old @rehearsal is not none { saved_state.Database.change never called }
  claim if old @rehearsal is not none { (@rehearsal is none) == (request is :end_rehearsal) }
  claim never uses saved_state.Store except [save, saved_state.Database.state]

  // Only REHEARSE begins one, and it always has if it's accepted.
  claim if old @rehearsal is none {
    (@rehearsal is not none) == (succeeds and request is :rehearse)
  }

  claim if succeeds and request is :rehearse { Session.begin_rehearsal returned _ }

  // After that, only an accepted command changes the copy, and just as it would the real frame.
  claim if old @rehearsal is some(before) and @rehearsal is some(after) {
    if succeeds and request is :command(command) {
      commands.has_taken_effect(before, command, after)
    } else {
      identical(after, before)
    }
  }

  // A command is run as it was sent, and as a rehearsed one only during a rehearsal.
  claim before commands.run(_, command, is_rehearsal) {
    request == :command(command) and is_rehearsal == (old @rehearsal is not none)
  }

  // A real command is made on the frame that's open, and is confirmed only once it's saved.
  claim before State.carry_out(_, name, _) { old @frame_name == name }
  claim if succeeds and request is :command(_) and old @rehearsal is none {
    State.carry_out returned _ and saved_state.Database.change returned _
  }

  // A frame is added or deleted only by name, and that too is confirmed only once it's saved.
  claim before State.add_frame(_, name) { request == :new_frame(name) }
  claim before State.delete_frame(_, name) { request == :delete_frame(name) }
  claim if succeeds and request is :new_frame(_) {
    State.add_frame returned _ and saved_state.Database.change returned _
  }

  claim if succeeds and request is :delete_frame(_) {
    State.delete_frame returned _ and saved_state.Database.change returned _
  }

  // After any NEW or OPEN, real steps go to the frame that it named, or to none. A REHEARSE that
  // doesn't leave the connection rehearsing leaves none, so no trial step can be real.
  claim @frame_name == match request {
    :new_frame(name) | :open_frame(name) if succeeds => name
    :new_frame(_) | :open_frame(_) => none
    :rehearse if @rehearsal is none => none
    :delete_frame(name) if succeeds and old @frame_name == name => none
    else => old @frame_name
  }

  @route(request) catch failure {
    @note_refusal(request.intent())
    fail failure
  }
}

// The lines that were pasted after a refused one mustn't land in the frame that was open before. A
// rehearsal goes on with its copy. This is called for a line that couldn't be parsed, too.
pub fn Session.note_refusal(edit self, intent: Intent) {
  claim identical(@rehearsal, old @rehearsal)
  claim @frame_name
    == if intent is :switch_frame or (intent is :rehearse and @rehearsal is none) {
      none
    } else {
      old @frame_name
    }

  closes_frame = match intent {
    :switch_frame => true
    :rehearse => @rehearsal is none
    :other => false
  }

  if closes_frame { @frame_name = none }
}

fn Session.route(edit self, request: Request) -> Reply {
  match request {
    :help => help()
    :quit => reply.ok("goodbye")
    :list_frames => list_frames()
    :new_frame(name) => {
      @check_not_rehearsing()
      save(state => state.add_frame(name))
      @open(name)
    }
    :open_frame(name) => {
      @check_not_rehearsing()
      @open(name)
    }
    :delete_frame(name) => {
      @check_not_rehearsing()
      save(state => state.delete_frame(name))
      if @frame_name == name { @frame_name = none }
      reply.ok("deleted {name}")
    }
    :rehearse => @begin_rehearsal()
    :end_rehearsal => {
      if @rehearsal.take() is none { fail Refusal.not_rehearsing }
      if @frame_name is none {
        return reply.ok("the rehearsal is over, and no frame is open")
      }

      reply.ok("the rehearsal is over, and steps are real again")
    }
    :query(query) => {
      if @rehearsal is some(frame) { return rehearsed(answer_query(frame, query)) }
      answer_query(database.state().frame(@open_name()), query)
    }
    :command(command) => {
      if edit @rehearsal is some(frame) {
        return rehearsed(commands.run(edit frame, command, is_rehearsal: true))
      }

      name = @open_name()
      save(state => state.carry_out(name, command))
    }
  }
}

fn Session.open(edit self, name: Name) -> Reply {
  mode = database.state().mode_of(name)
  @frame_name = name
  reply.ok("{name} is open, in {mode.name} mode")
}

fn Session.begin_rehearsal(edit self) -> Reply {
  // The copy is of the open frame as it stands, but in work mode if that's in survey mode.
  claim if succeeds {
    @rehearsal is some(rehearsed)
      and any State.frame(_, name) returned real {
        name == @frame_name
          and if real.mode is :survey {
            commands.has_taken_effect(real, :work, rehearsed)
          } else {
            identical(rehearsed, real)
          }
      }
  }

  @check_not_rehearsing()
  var frame = database.state().frame(@open_name())
  if frame.mode is :survey { frame.begin_work() }
  @rehearsal = frame
  rehearsed(reply.ok("no step is real until END"))
}

fn Session.check_not_rehearsing(self) {
  if @rehearsal is not none { fail Refusal.rehearsing }
}

// Marks a reply, so that nobody takes a rehearsed step for a real one.
fn rehearsed(take answer: Reply) -> Reply { Reply { ..answer, status: "OK (rehearsal)" } }

fn Session.open_name(self) -> Name { @frame_name else fail Refusal.no_open_frame }

fn help() -> Reply {
  reply.ok("commands", protocol.manual.map(((form, purpose)) => "{form.pad_end(44)} {purpose}"))
}

fn list_frames() -> Reply {
  lines = database.state().frames.all().map(row => "{row.key()} {row.value().mode.name}")
  reply.ok(lines.size.with_noun("frame", "frames"), lines)
}

// Planning a large frame takes a while, so it's done on a thread that holds up no other client.
fn answer_query(frame: Frame, query: Query) -> Reply {
  cores.compute(() => queries.run(frame, query)) else fail Refusal.busy
}

// Runs `change` on a draft of the State, which is discarded if it fails, and waits until the edits
// are on disk.
fn save<T: Copy + Owned>(change: pure fn(edit State) -> T fails Refusal uses nothing) -> T {
  database.change(rules.no_caller(), (state, _) => change(edit state))
}
