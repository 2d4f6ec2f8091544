// Why a request was refused. A refused request changes nothing.
import ./names { Name }

pub type Refusal =
  | not_a_command
  | usage(form: Text)
  | bad_name
  | no_such_frame(Name)
  | name_in_use(Name)
  | full(things: Text, limit: Int)
