// Carries out the commands that change a frame.
import ./frame { Frame }
import ./protocol { Command }
import ./reply

// Returns the reply.
pub fn run(edit frame: Frame, command: Command) -> Text {
  match command {
    :add(name, piece) => {
      frame.edit_survey(survey => survey.add(name, piece))
      reply.ok("recorded {piece.kind.name} {name}")
    }
  }
}
