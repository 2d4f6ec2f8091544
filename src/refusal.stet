// Why a request was refused. A refused request changes nothing.
import ./names { Name }

pub type Refusal =
  | not_a_command
  | usage(form: Text)
  | bad_name
  | bad_direction
  | bad_orientation
  | named_twice(Name)
  | no_open_frame
  | no_such_frame(Name)
  | no_such_piece(Name)
  | no_such_joint(Name, Name)
  | name_in_use(Name)
  | needed_by(Name)
  | full(things: Text, limit: Int)
