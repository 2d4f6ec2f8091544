// Why a request was refused. A refused request changes no frame.
import ./direction { Direction, opposite, Orientation }
import ./frame { Mode, Prop }
import ./names { Name }

pub type Refusal =
  | not_a_command
  | usage(form: Text)
  | bad_name
  | bad_place
  | bad_direction
  | bad_orientation
  | named_twice(Name)
  | no_open_frame
  | no_such_frame(Name)
  | no_such_piece(Name)
  | no_such_joint(Name, Name)
  | no_such_prop(under: Name, instead_of: Name)
  | name_in_use(Name)
  | label_in_use(label: Name, piece: Name)
  | no_common_way(first: Name, second: Name, recorded: List<Direction>)
  | no_way_left(first: Name, second: Name)
  | needed_by(Name)
  | full(things: Text, limit: Int)
  | wrong_mode(current: Mode, needed: Mode)
  | place_needed
  | rehearsing
  | not_rehearsing
  | already_out(Name)
  | in_place(Name)
  | does_not_rest_on(timber: Name, support: Name)
  | already_propped(under: Name, instead_of: Name)
  | prop_in_use(under: Name)
  | nothing_damaged
  | locked_in(piece: Name, blockers: List<(Direction, List<Name>)>)
  | wrong_way_round(piece: Name, surveyed: Orientation)
  | unfinished(out: List<Name>, raised: List<Name>, props: List<Prop>)
  | raised(Name)
  | out_before_jack(Name)
  | too_late_to_jack(out: List<Name>)
  | too_soon_to_lower(out: List<Name>)
  | nothing_raised
  | would_tear(raised: Name, holder: Name)
  | would_strand(out: List<Name>)
  | busy
  | blocked(piece: Name, obstacles: List<Obstacle>)

// One reason why a piece can't move.
pub type Obstacle =
  // These close one direction.
  | joint(partner: Name, slides: List<Direction>)
  | draws_only(Direction)  // It's a peg, and that's its head.
  | through_support(Name)  // It would pass through what it rests on.
  | through_load(Name)     // It would pass through a timber that rests on it.

  // These keep it from coming out at all.
  | pegged_by(Name)
  | unpropped_load(Name)  // That timber would fall.

  // These keep it from going back at all.
  | missing_support(Name)  // It's a timber, and has no prop for that support, which is out.
  | nothing_to_peg(Name)   // It's a peg, and goes through that piece, which is out.
  | shuts_out(Name)

  // This keeps it from being jacked.
  | grounded(Name)  // That piece would have to rise, and the ground holds it.

// The same obstacle, as it's met by a piece that's going in.
pub fn Obstacle.reversed(self) -> Obstacle {
  match self {
    :joint(partner, slides) => :joint(partner, slides.map(way => opposite(way)))
    :draws_only(way) => :draws_only(opposite(way))
    :through_support(_) | :through_load(_) | :pegged_by(_) | :unpropped_load(_) => self
    :missing_support(_) | :nothing_to_peg(_) | :shuts_out(_) | :grounded(_) => self
  }
}
