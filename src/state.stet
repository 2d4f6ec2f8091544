// The stored data. A step loads its whole frame, changes it by the frame's own rules, and saves
// what differs, all in one change.
import server/saved_state
import server/store
import ./frame { Frame, Mode, Prop, Removal, Repair }
import ./names { Name }
import ./pages { Pages }
import ./refusal { Refusal }
import ./survey { Joint, Piece, Survey }

const max_frames = 1_000

// The part of a frame that doesn't grow.
pub data Heading { mode: Mode, damaged: Name? }

pub type State {
  pub readonly frames: store.Table<Name, Heading> = store.Table(max_rows: max_frames),
  pieces: Pages<(Name, Piece)> = store.Table(),
  joints: Pages<Joint> = store.Table(),
  out: Pages<(Name, Removal)> = store.Table(),
  props: Pages<Prop> = store.Table(),
  repairs: Pages<Repair> = store.Table(),
}

pub State is store.Tables

pub const database = saved_state.Database<State>.new()

pub State is saved_state.Stored {
  // This runs after every change, and nothing is saved if a rule is broken.
  fn rules(before: State, after: State, edit tx: saved_state.Tx) {
    only_whole_frames_go = after.frames.all_changes(
      before.frames,
      (_, was, now) => now is not none or was?.mode == :survey,
    )
    tx.guard_rule("a frame that's under repair is never deleted", only_whole_frames_go)
  }
}

pub fn State.mode_of(self, name: Name) -> Mode {
  @frames.get(name)?.mode else fail Refusal.no_such_frame(name)
}

pub fn State.add_frame(edit self, name: Name) {
  if @frames.has(name) { fail Refusal.name_in_use(name) }
  if @frames.size() >= max_frames { fail Refusal.full("frames", max_frames) }
  @save(name, Frame())
}

pub fn State.delete_frame(edit self, name: Name) {
  mode = @mode_of(name)
  if mode is not :survey { fail Refusal.wrong_mode(mode, :survey) }
  @save(name, Frame())  // An empty frame has no pages.
  @frames.remove(name)
}

pub fn State.frame(self, name: Name) -> Frame {
  heading = @frames.get(name) else fail Refusal.no_such_frame(name)
  survey = Survey.restore(Map.of_pairs(pages.load(@pieces, name)), pages.load(@joints, name))
    else panic("a saved survey keeps its rules")
  Frame.restore(
    survey,
    heading.mode,
    heading.damaged,
    Map.of_pairs(pages.load(@out, name)),
    Set.of(pages.load(@props, name)),
    pages.load(@repairs, name),
  ) else panic("a saved frame keeps its rules")
}

// Changes a frame, and returns what `change` does. If that fails, nothing changes.
pub fn State.edit_frame<R: Owned>(
  edit self,
  name: Name,
  change: fn(edit Frame) -> R fails Refusal,
) -> R {
  var frame = @frame(name)
  outcome = change(edit frame)
  @save(name, frame)
  outcome
}

fn State.save(edit self, name: Name, frame: Frame) {
  @frames.put(name, Heading { mode: frame.mode, damaged: frame.damaged })
  pages.save(edit @pieces, name, (copy frame.survey.pieces).into_list())
  pages.save(edit @joints, name, frame.survey.joints)
  pages.save(edit @out, name, (copy frame.out).into_list())
  pages.save(edit @props, name, frame.props.keys())
  pages.save(edit @repairs, name, frame.repairs)
}
