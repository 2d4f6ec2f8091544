// Carries out the commands that change a frame.
import ./direction
import ./frame { Frame, Removal }
import ./names { Place }
import ./planner
import ./protocol { Command }
import ./refusal { Refusal }
import ./reply { Reply }

const rehearsal_place: Place = "the rehearsal yard"

// Only in a rehearsal can a piece come out with no place to go.
pub fn run(edit frame: Frame, command: Command, is_rehearsal: Bool = false) -> Reply {
  match command {
    :add(name, piece) => {
      frame.edit_survey(survey => survey.add(name, piece))
      reply.ok("recorded {piece.kind.name} {name}")
    }
    :amend(name, piece) => {
      frame.edit_survey(survey => survey.amend(name, piece))
      reply.ok("amended {name}")
    }
    :erase(name) => {
      frame.edit_survey(survey => survey.erase(name))
      reply.ok("erased {name}")
    }
    :join(joint) => {
      frame.edit_survey(survey => survey.join(joint))
      reply.ok("{joint.first} slides free of {joint.second} going {direction.either(joint.slides)}")
    }
    :unjoin(a, b) => {
      frame.edit_survey(survey => survey.unjoin(a, b))
      reply.ok("{a} and {b} have no joint now")
    }
    :damaged(name) => {
      frame.name_damaged(name)
      reply.ok("{name} is the damaged piece")
    }
    :work => {
      frame.begin_work()
      reply.ok("work mode")
    }
    :remove(name, way, given_place) => {
      if given_place is none and not is_rehearsal { fail Refusal.place_needed }
      place = given_place else rehearsal_place
      frame.remove(name, Removal { direction: way, place })
      reply.ok("{name} is out, at {place}")
    }
    :store(name, place) => {
      frame.move_in_storage(name, place)
      reply.ok("{name} is at {place}")
    }
    :replace(name, replacement) => {
      frame.set_replacement(name, replacement)
      new = replacement else return reply.ok("the original {name} will go back")
      reply.ok("{new.label} will go back instead of {name}")
    }
    :prop(prop) => {
      frame.set_prop(prop)
      reply.ok("{prop.under} is propped for {prop.instead_of}")
    }
    :unprop(prop) => {
      frame.strike_prop(prop)
      reply.ok("{prop.under} is no longer propped for {prop.instead_of}")
    }
    :reassemble => {
      frame.begin_reassembly()
      reply.ok("reassembly mode")
    }
    :put_back(name, way, orientation) => {
      frame.check_return(name, way, orientation)
      shut_out = planner.shut_out_by(frame, name)
      if not shut_out.is_empty() { fail Refusal.blocked(name, shut_out) }
      outcome: Text = if frame.out[name].replacement is some(new) {
        "{new.label} is fitted as {name}"
      } else {
        "{name} is back"
      }

      frame.put_back(name, way, orientation)
      reply.ok("{outcome}, with {frame.out.size} still out")
    }
    :finish => {
      frame.finish()
      reply.ok("the repair is finished, and the frame is whole")
    }
  }
}
