// Why a request was refused. A refused request changes no frame.
import ./direction { Direction, opposite, Orientation }
import ./frame { Mode, Prop }
import ./names { Name }

pub type Refusal =
  | not_a_command
  | usage(form: Text)
  | bad_name
  | bad_place
  | bad_direction
  | bad_orientation
  | named_twice(Name)
  | no_open_frame
  | no_such_frame(Name)
  | no_such_piece(Name)
  | no_such_joint(Name, Name)
  | no_such_prop(under: Name, instead_of: Name)
  | name_in_use(Name)
  | label_in_use(label: Name, piece: Name)
  | no_common_way(first: Name, second: Name, recorded: List<Direction>)
  | no_way_left(first: Name, second: Name)
  | needed_by(Name)
  | full(things: Text, limit: Int)
  | wrong_mode(current: Mode, needed: Mode)
  | place_needed
  | rehearsing
  | not_rehearsing
  | already_out(Name)
  | in_place(Name)
  | does_not_rest_on(timber: Name, support: Name)
  | already_propped(under: Name, instead_of: Name)
  | prop_in_use(under: Name)
  | nothing_damaged
  | locked_in(piece: Name, blockers: List<(Direction, List<Name>)>)
  | wrong_way_round(piece: Name, surveyed: Orientation)
  | unfinished(out: List<Name>, raised: List<Name>, props: List<Prop>)
  | raised(Name)
  | out_before_jack(Name)
  | too_late_to_jack(out: List<Name>)
  | too_soon_to_lower(out: List<Name>)
  | nothing_raised
  | would_tear(raised: Name, holder: Name)
  | would_strand(out: List<Name>)
  | busy
  | blocked(piece: Name, obstacles: List<Obstacle>)

// One reason why a piece can't move.
pub type Obstacle =
  | joint(partner: Name, slides: List<Direction>)
  | draws_only(Direction)
  | above(Name)
  | below(Name)
  | pegged_by(Name)
  | carries(Name)
  | rests_on(Name)
  | goes_through(Name)
  | shuts_out(Name)
  | grounded(Name)

// The same obstacle, as it's met by a piece that's going in.
pub fn Obstacle.reversed(self) -> Obstacle {
  match self {
    :joint(partner, slides) => :joint(partner, slides.map(way => opposite(way)))
    :draws_only(way) => :draws_only(opposite(way))
    :above(_) | :below(_) | :grounded(_) => self
    :pegged_by(_) | :carries(_) | :rests_on(_) | :goes_through(_) | :shuts_out(_) => self
  }
}
