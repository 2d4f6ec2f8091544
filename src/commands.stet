// Carries out the commands that change a frame.
import ./direction
import ./frame { Frame }
import ./protocol { Command }
import ./reply

// Returns the reply.
pub fn run(edit frame: Frame, command: Command) -> Text {
  match command {
    :add(name, piece) => {
      frame.edit_survey(survey => survey.add(name, piece))
      reply.ok("recorded {piece.kind.name} {name}")
    }
    :amend(name, piece) => {
      frame.edit_survey(survey => survey.amend(name, piece))
      reply.ok("amended {name}")
    }
    :erase(name) => {
      frame.edit_survey(survey => survey.erase(name))
      reply.ok("erased {name}")
    }
    :join(joint) => {
      frame.edit_survey(survey => survey.join(joint))
      reply.ok("{joint.first} slides free of {joint.second} going {direction.either(joint.slides)}")
    }
    :unjoin(a, b) => {
      frame.edit_survey(survey => survey.unjoin(a, b))
      reply.ok("{a} and {b} have no joint now")
    }
  }
}
