// One frame, and how far its repair has come. Other modules can't write its fields, so every step
// goes through this module's checks, whether it's real, rehearsed or planned. Each kind of step has
// a part in frame/.
//
// These words say where a piece is, in the code and in the claims alike:
// - *out*: it has been removed.
// - *raised*: it's up on jacks.
// - *away*: it's out or raised, and so in no other piece's way.
// - *set aside*: it's raised, or was out at the first JACK, so it can't move until LOWER.
// - *due*: it's out and isn't set aside, so it may go back now.
part frame/obstacles, frame/removals, frame/props, frame/returns, frame/replacements
part frame/raising, frame/corrections, frame/older, frame/terms, proofs/frame

import ./blocking {
  all_excused, Block, can_come_apart, Edition, has_block, is_free, is_order_for, none_excused,
  Order, resting_makes, Rules, rules_of,
}
import ./direction { Direction, opposite, Orientation }
import ./excuses
import ./interlock
import ./lifting { is_index_of, leaves_none_behind, lifts, lifts_no_more }
import ./names { Name, names_in, Place }
import ./refusal { Obstacle, Refusal }
import ./survey { ground, has_joined, Joint, Survey, Wording }
import ./unwritten

// A repair goes from survey to work to reassembly, and finishing it leads back to survey.
pub type Mode = survey | work | reassembly

// New wood that's cut to the same survey as the piece that it stands in for.
pub data Replacement { label: Name, place: Place }

// Which way a piece came out, where it's kept, and what will go back instead of it, if anything.
pub data Removal { direction: Direction, place: Place, replacement: Replacement? = none }

// A replacement that was fitted. The old wood is part of the building's history, so it's tracked.
pub data Repair { piece: Name, label: Name, old_piece_at: Place }

// A prop carries a timber in place of one of its supports. It stays until it's struck, even if the
// timber comes out, since the timber may need it on the way back.
pub data Prop { under: Name, instead_of: Name }

// A jack carries a raised timber in place of a support that isn't raised. It stands until LOWER.
pub data Jack { under: Name, instead_of: Name }

pub type Frame {
  pub readonly survey: Survey = Survey(),
  pub readonly mode: Mode = :survey,
  pub readonly damaged: Name? = none,
  pub readonly out: Map<Name, Removal> = Map(),  // In the order that they came out.
  pub readonly props: Set<Prop> = Set(),
  pub readonly repairs: List<Repair> = [],
  pub readonly raised: Set<Name> = Set(),
  pub readonly out_before_jack: Set<Name> = Set(),  // These can't go back until after LOWER.
}
  // **Support.** Each support of a piece that's in place is in place too, or has a prop instead.
  // A jack is enough only for a support that has to be back before the work is lowered.
  claim every name, piece in @survey.pieces {
    every support in piece.supports {
      @out.has(name)
        or not @out.has(support)
        or @props.has(Prop { under: name, instead_of: support })
        or (@raised.has(name) and not @out_before_jack.has(support))
    }
  }

  // **Jacking.** Whatever a raised piece lifts is raised too, unless it was out by then.
  claim lifts_no_more(@survey, @raised, names_in(@out_before_jack))
  claim every name in @raised { @survey.pieces.has(name) and not @out.has(name) }
  claim every name in @out_before_jack { @out.has(name) and not @raised.is_empty() }

  // No peg that's due back has to wait for what it goes through, since LOWER waits for the peg.
  claim every name, piece in @survey.pieces {
    piece.kind is :timber
      or @out_before_jack.has(name)
      or every support in piece.supports { not @out_before_jack.has(support) }
  }

  // Only recorded pieces are damaged or come out, and only timbers are propped.
  claim if @damaged is some(name) { @survey.pieces.has(name) }
  claim every name, _ in @out { @survey.pieces.has(name) }
  claim every prop in @props { @survey.pieces.get(prop.under)?.kind == :timber }

  // **Completeness.** Unless a repair is under way, the frame is whole and stands by itself.
  claim if @mode is :survey { @out.is_empty() and @props.is_empty() and @raised.is_empty() }

  // While a repair is under way, the survey is fixed but for corrections to its joints.
  claim every method {
    old @mode is :survey or identical(@survey.pieces, old @survey.pieces)
  }
  claim every method except [join, unjoin, adopt] {
    old @mode is :survey or identical(@survey, old @survey)
  }

  // Only `remove` takes a piece out, and only a return puts one back.
  claim every method except [remove] {
    every name, _ in @out { (old @out).has(name) }
  }
  claim every method except [put_back, put_back_in_turn] {
    every name, _ in old @out { @out.has(name) }
  }

  // **Resting.** No piece comes out through what it rests on or carries.
  claim every method {
    every name, removal in @out {
      (old @out).has(name) or is_clear(old self, name, removal.direction)
    }
  }

  // **One place.** No step gives a piece a label that's waiting or was fitted for another, unless
  // it's that piece's own name.
  claim every method {
    every piece: Name {
      every label: Name {
        if has_label(self, piece, label)
            and not has_label(old self, piece, label)
            and label != piece {
          every other: Name { other == piece or not has_label(self, other, label) }
        }
      }
    }
  }

  // **A way back.** No step leaves a frame that can't be put back, whichever version began its
  // repair. That's claimed of each step, and not of each value, so that loading a frame doesn't
  // take a search.
  claim every method {
    not has_way_back_by_older_rules(old self) or has_way_back_by_older_rules(self)
  }

  // Nor does a step leave one that needs an excuse, if it didn't before. A guide's returns are held
  // to that by a claim in planner.stet.
  claim every method except [put_back_in_turn] {
    not has_clear_way_back(old self) or has_clear_way_back(self)
  }

pub Frame is Equal

pub fn Frame.new() -> Frame {
  claim has_way_back_by_older_rules(result) and has_clear_way_back(result)

  Frame {}
}

// Rebuilds a saved frame. Returns none if it breaks the rules above.
pub fn Frame.restore(
  take survey: Survey,
  mode: Mode,
  take damaged: Name?,
  take out: Map<Name, Removal>,
  take props: Set<Prop>,
  take repairs: List<Repair>,
  take raised: Set<Name> = Set(),
  take out_before_jack: Set<Name> = Set(),
) -> Frame? {
  stands = survey.pieces.all((name, piece) => {
    out.has(name) or piece.supports.all(support => {
      not out.has(support)
        or props.has(Prop { under: name, instead_of: support })
        or (raised.has(name) and not out_before_jack.has(support))
    })
  })

  can_pegs_return = survey.pieces.all((name, piece) => {
    piece.kind is :timber
      or out_before_jack.has(name)
      or piece.supports.all(support => not out_before_jack.has(support))
  })

  if not stands
      or not can_pegs_return
      or (damaged is some(name) and not survey.pieces.has(name))
      or not out.all((name, _) => survey.pieces.has(name))
      or not props.all(prop => survey.pieces.get(prop.under)?.kind == :timber)
      or lifting.torn_link(survey, raised, out_before_jack) is not none
      or not raised.all(name => survey.pieces.has(name) and not out.has(name))
      or not out_before_jack.all(name => out.has(name) and not raised.is_empty())
      or (mode is :survey and not (out.is_empty() and props.is_empty() and raised.is_empty())) {
    return none
  }

  Frame { survey, mode, damaged, out, props, repairs, raised, out_before_jack }
}

// ## Where a piece is

fn Frame.is_away(self, name: Name) -> Bool {
  claim result == is_away(self, name)

  @out.has(name) or @raised.has(name)
}

pub fn Frame.set_aside(self) -> List<Name> {
  claim result == names_set_aside(self)

  @raised.keys() + @out_before_jack.keys()
}

// They're in the order that they came out.
pub fn Frame.due_back(self) -> List<Name> {
  claim result == names_due(self)

  @out.keys().filter(name => not @out_before_jack.has(name))
}

pub fn Frame.check_not_set_aside(self, name: Name) {
  if @raised.has(name) { fail Refusal.raised(name) }
  if @out_before_jack.has(name) { fail Refusal.out_before_jack(name) }
}

// ## Modes

fn Frame.check_mode(self, needed: Mode) {
  if @mode != needed { fail Refusal.wrong_mode(@mode, needed) }
}

pub fn Frame.edit_survey(edit self, change: fn(edit Survey) fails Refusal) {
  @check_mode(:survey)
  proof blocking.nothing_to_take_out()
  change(edit @survey)
  if @damaged is some(name) and not @survey.pieces.has(name) { @damaged = none }
}

pub fn Frame.name_damaged(edit self, name: Name) {
  _ = @survey.piece(name)
  @damaged = name
}

pub fn Frame.begin_work(edit self) { @mode = :work }

pub fn Frame.begin_reassembly(edit self) {
  if @mode is :survey { fail Refusal.wrong_mode(@mode, :work) }
  @mode = :reassembly
}

pub fn Frame.finish(edit self) {
  claim succeeds == can_finish(old self)
  claim if succeeds { @mode is :survey } else { identical(self, old self) }

  @check_mode(:reassembly)
  if not @out.is_empty() or not @raised.is_empty() or not @props.is_empty() {
    fail Refusal.unfinished(@out.keys(), @raised_in_order(), @props.keys())
  }

  @mode = :survey
  @damaged = none
}
