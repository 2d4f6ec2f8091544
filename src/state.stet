// The stored data. A step loads its whole frame, changes it by the frame's own rules, and saves
// what differs, all in one change.
part proofs/state

import server/saved_state
import server/store
import ./blocking
import ./commands
import ./frame {
  has_way_back_by_older_rules, Frame, Mode, must_rise, names_set_aside, names_due, names_out, Prop,
  Removal, Repair,
}
import ./lifting { lifts, lifts_no_more }
import ./names { Name, names_in }
import ./pages { Pages }
import ./protocol { Command }
import ./refusal { Refusal }
import ./reply { Reply }
import ./survey { Joint, Piece, Survey }

const max_frames = 1_000

// The part of a frame that doesn't grow.
pub data Heading { mode: Mode, damaged: Name? }

pub type State {
  pub readonly frames: store.Table<Name, Heading> = store.Table(max_rows: max_frames),
  pieces: Pages<(Name, Piece)> = store.Table(),
  joints: Pages<Joint> = store.Table(),
  out: Pages<(Name, Removal)> = store.Table(),
  props: Pages<Prop> = store.Table(),
  repairs: Pages<Repair> = store.Table(),
  raised: Pages<Name> = store.Table(),
  out_before_jack: Pages<Name> = store.Table(),
}

pub State is store.Tables

pub const database = saved_state.Database<State>.new()

pub State is saved_state.Stored {
  // This runs after every change, and nothing is saved if a rule is broken.
  fn rules(before: State, after: State, edit tx: saved_state.Tx) {
    only_whole_frames_go = after.frames.all_changes(
      before.frames,
      (_, was, now) => now is not none or was?.mode == :survey,
    )
    tx.guard_rule("a frame that's under repair is never deleted", only_whole_frames_go)

    // This never runs. Each change in the program has to prove it.
    if not tx.skips_proof {
      proved require not before.is_sound() or after.is_sound()
    }
  }
}

pub fn State.mode_of(self, name: Name) -> Mode {
  @frames.get(name)?.mode else fail Refusal.no_such_frame(name)
}

pub fn State.add_frame(edit self, name: Name) {
  claim if succeeds {
    (old self).frames.row(name) is none and @holds(name, Frame())
  }

  claim @differs_only_for(old self, name)
  claim not (old self).is_sound() or @is_sound() by { stays_sound(old self, self, name) }

  if @frames.has(name) { fail Refusal.name_in_use(name) }
  if @frames.size() >= max_frames { fail Refusal.full("frames", max_frames) }
  @save(name, Frame())
}

pub fn State.delete_frame(edit self, name: Name) {
  claim succeeds == ((old self).frames.row(name)?.mode == :survey)
  claim if succeeds { @frames.row(name) is none }
  claim @differs_only_for(old self, name)
  claim not (old self).is_sound() or @is_sound() by { stays_sound(old self, self, name) }

  mode = @mode_of(name)
  if mode is not :survey { fail Refusal.wrong_mode(mode, :survey) }
  @save(name, Frame())  // An empty frame has no pages.
  @frames.remove(name)
}

pub fn State.frame(self, name: Name) -> Frame {
  heading = @frames.get(name) else fail Refusal.no_such_frame(name)
  @load(name, heading) else panic("a saved frame keeps its rules")
}

// Returns none if the rows break a frame's rules.
fn State.load(self, name: Name, heading: Heading) -> Frame? {
  // **Loading.** A frame that was saved is never refused, and comes back just as it was.
  claim every saved: Frame {
    if @frames.row(name) == heading and @holds(name, saved) {
      result is some(frame) and is_same(frame, saved)
    }
  }

  survey = try Survey.restore(map_of(pages.load(@pieces, name)), pages.load(@joints, name))
  raised = set_of(pages.load(@raised, name))
  out_before_jack = set_of(pages.load(@out_before_jack, name))
  prove every saved: Frame {
    if @holds(name, saved) { lifts_no_more(survey, raised, names_in(out_before_jack)) }
  } by {
    stays_complete(saved, survey, raised, out_before_jack)
  }

  Frame.restore(
    survey,
    heading.mode,
    heading.damaged,
    map_of(pages.load(@out, name)),
    set_of(pages.load(@props, name)),
    pages.load(@repairs, name),
    raised,
    out_before_jack,
  )
}

// Runs a real command on a saved frame.
pub fn State.carry_out(edit self, name: Name, command: Command) -> Reply {
  // **Saving.** What's saved is just the command's effect, which leaves a way back if there was
  // one. No other frame is touched.
  claim every before: Frame {
    if succeeds and (old self).holds(name, before) {
      any after: Frame {
        @holds(name, after)
          and commands.has_taken_effect(before, command, after)
          and (not has_way_back_by_older_rules(before) or has_way_back_by_older_rules(after))
      }
    }
  }

  claim @differs_only_for(old self, name)
  claim not (old self).is_sound() or @is_sound() by { stays_sound(old self, self, name) }

  var frame = @frame(name)
  spec loaded = frame
  answer = commands.run(edit frame, command)
  prove every before: Frame {
    if is_same(loaded, before) {
      commands.has_taken_effect(before, command, frame)
        and has_way_back_by_older_rules(before) == has_way_back_by_older_rules(loaded)
    }
  } by {
    same_way_back(loaded, before)
    same_lifts(loaded, before)
  }

  @save(name, frame)
  answer
}

fn State.save(edit self, name: Name, frame: Frame) {
  claim @holds(name, frame)
  claim @differs_only_for(old self, name)

  @frames.put(name, Heading { mode: frame.mode, damaged: frame.damaged })
  pages.save(edit @pieces, name, (copy frame.survey.pieces).into_list())
  pages.save(edit @joints, name, frame.survey.joints)
  pages.save(edit @out, name, (copy frame.out).into_list())
  pages.save(edit @props, name, frame.props.keys())
  pages.save(edit @repairs, name, frame.repairs)
  pages.save(edit @raised, name, frame.raised.keys())
  pages.save(edit @out_before_jack, name, frame.out_before_jack.keys())
}

// This is `Map.of_pairs`, written out so that the proof can follow the order of the entries.
fn map_of<V: Copy + Owned>(take pairs: List<(Name, V)>) -> Map<Name, V> {
  claim every saved: Map<Name, V> {
    if identical(old pairs, pairs_in(saved)) { identical(result.entry_list(), saved.entry_list()) }
  }

  var map = Map<Name, V>()
  map.reserve(pairs.size)
  for at, (key, value) in take pairs {
    invariant every saved: Map<Name, V> {
      if identical(old pairs, pairs_in(saved)) {
        identical(map.entry_list(), saved.entry_list()[..at])
      }
    }

    map[key] = value
  }

  map
}

fn set_of<K: Key + Copy + Owned>(members: [K]) -> Set<K> {
  claim every saved: Set<K> {
    if members == members_of(saved) { identical(result.items(), saved.items()) }
  }

  Set.of(members)
}

// ## What's saved, as the claims state it

// Whether this is the frame that's saved under the name.
pub spec fn State.holds(self, name: Name, frame: Frame) -> Bool {
  @frames.row(name) == Heading { mode: frame.mode, damaged: frame.damaged }
    and pages.holds(@pieces, name, pairs_in(frame.survey.pieces))
    and pages.holds(@joints, name, frame.survey.joints)
    and pages.holds(@out, name, pairs_in(frame.out))
    and pages.holds(@props, name, members_of(frame.props))
    and pages.holds(@repairs, name, frame.repairs)
    and pages.holds(@raised, name, members_of(frame.raised))
    and pages.holds(@out_before_jack, name, members_of(frame.out_before_jack))
}

// **Every saved frame** loads, and can be put back. A new server starts out that way, and
// `State.rules` has each change prove that it stays so.
spec fn State.is_sound(self) -> Bool {
  every name: Name { @has_sound_frame(name) }
}

spec fn State.has_sound_frame(self, name: Name) -> Bool {
  @frames.row(name) is none
    or any frame: Frame { @holds(name, frame) and has_way_back_by_older_rules(frame) }
}

pub proof fn new_state_is_sound() { claim State {}.is_sound() }

// Whether the rows of every other frame are as they were.
pub spec fn State.differs_only_for(self, was: State, name: Name) -> Bool {
  every other: Name { other == name or @frames.row(other) == was.frames.row(other) }
    and pages.differs_only_for(@pieces, was.pieces, name)
    and pages.differs_only_for(@joints, was.joints, name)
    and pages.differs_only_for(@out, was.out, name)
    and pages.differs_only_for(@props, was.props, name)
    and pages.differs_only_for(@repairs, was.repairs, name)
    and pages.differs_only_for(@raised, was.raised, name)
    and pages.differs_only_for(@out_before_jack, was.out_before_jack, name)
}

spec fn pairs_in<V: Copy + Owned>(map: Map<Name, V>) -> List<(Name, V)> {
  map.entry_list().map(it => (it.key, it.value))
}

spec fn members_of<K: Key + Copy + Owned>(set: Set<K>) -> List<K> { set.items().map(it => it.key) }

// Whether they have the same contents, in the same order.
spec fn is_same(a: Frame, b: Frame) -> Bool {
  (a.mode, a.damaged, a.repairs, a.survey.joints) == (b.mode, b.damaged, b.repairs, b.survey.joints)
    and identical(a.survey.pieces.entry_list(), b.survey.pieces.entry_list())
    and identical(a.out.entry_list(), b.out.entry_list())
    and identical(a.props.items(), b.props.items())
    and identical(a.raised.items(), b.raised.items())
    and identical(a.out_before_jack.items(), b.out_before_jack.items())
}
