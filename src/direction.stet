// The six directions of a building site, and the way round that a piece lies.

pub type Direction = up | down | north | south | east | west

pub table opposite(direction: Direction) -> Direction {
  :up    => :down
  :down  => :up
  :north => :south
  :south => :north
  :east  => :west
  :west  => :east
}

claim opposite(:up) == :down and opposite(:north) == :south and opposite(:east) == :west
claim every way: Direction { opposite(way) != way and opposite(opposite(way)) == way }

pub fn either(directions: [Direction]) -> Text { directions.map(way => way.name).join(" or ") }

// Where a piece's head (one chosen end) points, and where its marked side faces. Together they pick
// out one of the 24 ways that it could lie.
pub data Orientation { head: Direction, mark: Direction } where are_square(head, mark)

pub fn are_square(a: Direction, b: Direction) -> Bool { a != b and a != opposite(b) }

pub fn Orientation.describe(self) -> Text { "head {@head.name} mark {@mark.name}" }

expect Direction.all.sum(head => Direction.all.count(mark => are_square(head, mark))) == 24
