// The stored data. Each frame is one row, so a step is checked and saved against the whole frame.
import server/saved_state
import server/store
import ./frame { Frame }
import ./names { Name }
import ./refusal { Refusal }

const max_frames = 1_000

pub type State { pub readonly frames: store.Table<Name, Frame> = store.Table(max_rows: max_frames) }

pub State is store.Tables

pub const database = saved_state.Database<State>.new()

pub State is saved_state.Stored {
  fn rules(_before: State, _after: State, edit _tx: saved_state.Tx) {}
}

pub fn State.add_frame(edit self, name: Name) {
  if @frames.has(name) { fail Refusal.name_in_use(name) }
  if @frames.size() >= max_frames { fail Refusal.full("frames", max_frames) }
  @frames.insert(name, Frame())
}

pub fn State.frame(self, name: Name) -> Frame {
  @frames.get(name) else fail Refusal.no_such_frame(name)
}

pub fn State.frame_to_edit(edit self, name: Name) -> edit Frame fails Refusal {
  edit frame = @frames.get_to_edit(name) else fail Refusal.no_such_frame(name)
  frame
}
