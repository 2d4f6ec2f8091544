// The stored data. Each frame is one row, so a step is checked and saved against the whole frame.
import server/saved_state
import server/store
import ./frame { Frame }
import ./names { Name }
import ./refusal { Refusal }

const max_frames = 1_000

pub type State { pub readonly frames: store.Table<Name, Frame> = store.Table(max_rows: max_frames) }

pub State is store.Tables

pub const database = saved_state.Database<State>.new()

pub State is saved_state.Stored {
  // This runs after every change, and nothing is saved if a rule is broken.
  fn rules(before: State, after: State, edit tx: saved_state.Tx) {
    only_whole_frames_go = after.frames.all_changes(
      before.frames,
      (_, was, now) => now is not none or was?.mode == :survey,
    )
    tx.guard_rule("a frame that's under repair is never deleted", only_whole_frames_go)
  }
}

pub fn State.add_frame(edit self, name: Name) {
  if @frames.has(name) { fail Refusal.name_in_use(name) }
  if @frames.size() >= max_frames { fail Refusal.full("frames", max_frames) }
  @frames.insert(name, Frame())
}

pub fn State.delete_frame(edit self, name: Name) {
  mode = @frame(name).mode
  if mode is not :survey { fail Refusal.wrong_mode(mode, :survey) }
  @frames.remove(name)
}

pub fn State.frame(self, name: Name) -> Frame {
  @frames.get(name) else fail Refusal.no_such_frame(name)
}

pub fn State.frame_to_edit(edit self, name: Name) -> edit Frame fails Refusal {
  edit frame = @frames.get_to_edit(name) else fail Refusal.no_such_frame(name)
  frame
}
