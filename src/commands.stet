// Carries out the commands that change a frame.
import ./blocking { opens_nothing }
import ./direction
import ./frame {
  has_way_back_by_older_rules, can_come_out, can_finish, can_jack, can_lower, can_go_back,
  can_go_back_excused, Frame, has_clear_way_back, may_use_label, Mode, must_rise, Prop, Removal,
  Repair,
}
import ./lifting
import ./names { Name, Place }
import ./protocol { Command }
import ./refusal { Refusal }
import ./reply { Reply }
import ./survey { has_joined, is_between, Joint, Piece, Survey }

const rehearsal_place: Place = "the rehearsal yard"

// Only in a rehearsal can a piece come out with no place to go.
pub fn run(edit frame: Frame, command: Command, is_rehearsal: Bool = false) -> Reply {
  // **Effects.** An accepted command changes just what it names, and a refused one changes nothing.
  claim if succeeds { has_taken_effect(old frame, command, frame) }
  claim if fails { identical(frame, old frame) }

  // **Acceptance.** A step of a repair is accepted exactly when the rules allow it.
  claim if is_allowed(old frame, command, is_rehearsal) is some(allowed) { succeeds == allowed }

  // So is a return in an older repair, by its own rule.
  claim if command is :put_back(name, way, orientation) {
    succeeds == can_go_back_excused(old frame, name, way, orientation, (old frame).excused())
  }

  // **Storage.** No real piece comes out unless the carpenter has said where it goes.
  claim every name, removal in frame.out {
    is_rehearsal
      or (old frame).out.has(name)
      or command == :remove(name, removal.direction, removal.place)
  }

  // **History.** The record of a fitted replacement is never changed or lost.
  claim (old frame).repairs.is_prefix_of(frame.repairs)

  // Once a piece has a replacement, only KEEP can send the old wood back. Otherwise a replacement
  // is still waiting, or has just been fitted.
  claim every name, removal in (old frame).out {
    if removal.replacement is not none and command != :replace(name, none) {
      frame.out.get(name)?.replacement is not none
        or frame.repairs.get((old frame).repairs.size)?.piece == name
    }
  }

  // **Ruling out.** A JOINT with `except` never lets a piece go where it couldn't before.
  claim if command is :join(_, :excepted) { opens_nothing((old frame).survey, frame.survey) }

  // **A way back.** No command leaves a frame that can't be put back.
  claim not has_way_back_by_older_rules(old frame) or has_way_back_by_older_rules(frame)

  match command {
    :add(name, piece) => {
      frame.edit_survey(survey => survey.add(name, piece))
      prove has_taken_effect(old frame, command, frame)
      reply.ok("recorded {piece.kind.name} {name}")
    }
    :amend(name, piece) => {
      frame.edit_survey(survey => survey.amend(name, piece))
      prove has_taken_effect(old frame, command, frame)
      reply.ok("amended {name}")
    }
    :erase(name) => {
      frame.edit_survey(survey => survey.erase(name))
      prove has_taken_effect(old frame, command, frame)
      reply.ok("erased {name}")
    }
    :join(joint, wording) => {
      slides = frame.join(joint, wording)
      prove has_taken_effect(old frame, command, frame)
      reply.ok("{joint.first} slides free of {joint.second} going {direction.either(slides)}")
    }
    :unjoin(a, b) => {
      frame.unjoin(a, b)
      prove has_taken_effect(old frame, command, frame)
      reply.ok("{a} and {b} have no joint now")
    }
    :damaged(name) => {
      frame.name_damaged(name)
      reply.ok("{name} is the damaged piece")
    }
    :work => {
      frame.begin_work()
      reply.ok("work mode")
    }
    :remove(name, way, given_place) => {
      if given_place is none and not is_rehearsal { fail Refusal.place_needed }
      place = given_place else rehearsal_place
      frame.remove(name, way, place)
      prove has_taken_effect(old frame, command, frame)
      reply.ok("{name} is out, at {place}")
    }
    :store(name, place) => {
      frame.move_in_storage(name, place)
      reply.ok("{name} is at {place}")
    }
    :replace(name, replacement) => {
      frame.set_replacement(name, replacement)
      prove has_taken_effect(old frame, command, frame)
      match replacement {
        some(new) => reply.ok("{new.label} will go back instead of {name}")
        // What came out may itself be a replacement, so this says where it is.
        none => reply.ok("{name} will go back from {frame.out[name].place}, with no replacement")
      }
    }
    :prop(prop) => {
      frame.set_prop(prop)
      reply.ok("{prop.under} is propped for {prop.instead_of}")
    }
    :unprop(prop) => {
      frame.strike_prop(prop)
      reply.ok("{prop.under} is no longer propped for {prop.instead_of}")
    }
    :jack(name) => {
      frame.jack(name, lifting.index_of(frame.survey))
      prove has_taken_effect(old frame, command, frame)
      pieces = frame.raised.size.with_noun("piece", "pieces")
      reply.ok("{pieces} raised, on {frame.jacks().size.with_noun("jack", "jacks")}")
    }
    :lower => {
      pieces = frame.raised.size.with_noun("piece", "pieces")
      frame.lower()
      reply.ok("{pieces} lowered")
    }
    :reassemble => {
      frame.begin_reassembly()
      reply.ok("reassembly mode")
    }
    :put_back(name, way, orientation) => {
      outcome: Text = if frame.out.get(name)?.replacement is some(new) {
        "{new.label} is fitted as {name}"
      } else {
        "{name} is back"
      }

      frame.put_back(name, way, orientation)
      prove has_taken_effect(old frame, command, frame)
      reply.ok("{outcome}, with {frame.out.size} still out")
    }
    :finish => {
      frame.finish()
      reply.ok("the repair is finished, and the frame is whole")
    }
  }
}

// ## When a command is accepted, as the claims state it

// This is none where the answer is only tested: for a change to the survey in a mode that takes it,
// and for a replacement, which there may be no room for. It's none too for a return in an older
// repair, which `run` has a claim of its own about.
spec fn is_allowed(frame: Frame, command: Command, is_rehearsal: Bool) -> Bool? {
  match command {
    :add(_, _) | :amend(_, _) | :erase(_) => if frame.mode is :survey { none } else { false }
    :join(_, _) | :unjoin(_, _) => none
    :damaged(name) => frame.survey.pieces.has(name)
    :work => true
    :remove(name, way, place) =>
      (place is not none or is_rehearsal) and can_come_out(frame, name, way)
    :store(name, _) | :replace(name, none) => frame.out.has(name)
    :replace(name, some(new)) => if frame.out.has(name) and may_use_label(frame, name, new.label) {
      none
    } else {
      false
    }
    :prop(prop) => frame.mode is not :survey
      and not frame.raised.has(prop.under)
      and not frame.props.has(prop)
      and frame.survey.pieces.get(prop.under) is some(piece)
      and piece.kind is :timber
      and piece.supports.has(prop.instead_of)
    :unprop(prop) => frame.props.has(prop)
      and not frame.raised.has(prop.under)
      and (frame.out.has(prop.under) or not frame.out.has(prop.instead_of))
    :jack(name) => can_jack(frame, name)
    :lower => can_lower(frame)
    :reassemble => frame.mode is not :survey
    :put_back(name, way, orientation) if has_clear_way_back(frame) =>
      can_go_back(frame, name, way, orientation)
    :put_back(_, _, _) => none
    :finish => can_finish(frame)
  }
}

// ## What each command does, as the claims state it
// Each part of a frame has a function here, whose `else` says that other commands leave it alone.

pub spec fn has_taken_effect(before: Frame, command: Command, after: Frame) -> Bool {
  after.mode == mode_after(before, command)
    and after.damaged == damaged_after(before, command)
    and after.repairs == repairs_after(before, command)
    and every name: Name {
      after.survey.pieces.get(name) == piece_after(before, command, name)
    }
    and every name: Name { after.out.get(name) == removal_after(before, command, name) }
    and every prop: Prop {
      after.props.has(prop) == has_prop_after(before, command, prop)
    }
    and every name: Name {
      after.raised.has(name) == is_raised_after(before, command, name)
    }
    and every name: Name {
      after.out_before_jack.has(name) == waits_after(before, command, name)
    }
    and are_joints_after(before.survey, command, after.survey.joints)
}

spec fn mode_after(frame: Frame, command: Command) -> Mode {
  match command {
    :work => :work
    :reassemble => :reassembly
    :finish => :survey
    else => frame.mode
  }
}

spec fn damaged_after(frame: Frame, command: Command) -> Name? {
  match command {
    :damaged(name) => name
    :erase(name) if frame.damaged == name => none
    :finish => none
    else => frame.damaged
  }
}

spec fn repairs_after(frame: Frame, command: Command) -> [Repair] {
  if command is :put_back(name, _, _)
      and frame.out.get(name) is some(removal)
      and removal.replacement is some(new) {
    frame.repairs + [Repair { piece: name, label: new.label, old_piece_at: removal.place }]
  } else {
    frame.repairs
  }
}

spec fn piece_after(frame: Frame, command: Command, name: Name) -> Piece? {
  match command {
    :add(named, piece) | :amend(named, piece) if named == name => piece
    :erase(named) if named == name => none
    else => frame.survey.pieces.get(name)
  }
}

spec fn removal_after(frame: Frame, command: Command, name: Name) -> Removal? {
  was = frame.out.get(name)
  match command {
    :remove(named, way, place) if named == name => Removal {
      direction: way,
      place: place else rehearsal_place,
      replacement: none,
    }
    :store(named, place) if named == name => Removal { ..(try was), place }
    :replace(named, replacement) if named == name => Removal { ..(try was), replacement }
    :put_back(named, _, _) if named == name => none
    else => was
  }
}

spec fn has_prop_after(frame: Frame, command: Command, prop: Prop) -> Bool {
  match command {
    :prop(named) if named == prop => true
    :unprop(named) if named == prop => false
    else => frame.props.has(prop)
  }
}

spec fn is_raised_after(frame: Frame, command: Command, name: Name) -> Bool {
  match command {
    :jack(jacked) => frame.raised.has(name) or must_rise(frame, jacked, name)
    :lower => false
    else => frame.raised.has(name)
  }
}

// Whether the piece has to wait for LOWER before it can go back.
spec fn waits_after(frame: Frame, command: Command, name: Name) -> Bool {
  match command {
    :jack(_) if frame.raised.is_empty() => frame.out.has(name)
    :lower => false
    else => frame.out_before_jack.has(name)
  }
}

spec fn are_joints_after(survey: Survey, command: Command, after: [Joint]) -> Bool {
  before = survey.joints
  match command {
    :join(joint, wording) => has_joined(survey, joint, wording, after)
    :unjoin(a, b) => any at, was in before { is_between(was, a, b) and after == before.without(at) }
    :erase(name) => after == before.filter(joint => joint.first != name and joint.second != name)
    else => after == before
  }
}
