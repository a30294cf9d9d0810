// Places on a page, and a value for each of them.

// A cell is two columns wide, so a page and its margin fit a terminal of 80 by 24.
pub const width = 27
pub const height = 17
pub const cell_count = width * height

pub table Direction | dx: Int | dy: Int {
  north             | 0       | -1
  east              | 1       | 0
  south             | 0       | 1
  west              | -1      | 0
}

pub table Direction.clockwise(self) -> Direction {
  :north => :east
  :east  => :south
  :south => :west
  :west  => :north
}

pub fn Direction.opposite(self) -> Direction { @clockwise().clockwise() }

pub type Column = Int where 0 <= it < width
pub type Row = Int where 0 <= it < height
pub data Spot { x: Column, y: Row }

// Returns none for a place that's off the page.
pub fn spot_at(x: Int, y: Int) -> Spot? { Spot { x: try Column.of(x), y: try Row.of(y) } }

pub fn Spot.next(self, direction: Direction) -> Spot? {
  claim match direction {
    :north => if result is some(to) { to.x == @x and to.y == @y - 1 } else { @y == 0 }
    :east => if result is some(to) { to.x == @x + 1 and to.y == @y } else { @x == width - 1 }
    :south => if result is some(to) { to.x == @x and to.y == @y + 1 } else { @y == height - 1 }
    :west => if result is some(to) { to.x == @x - 1 and to.y == @y } else { @x == 0 }
  }

  spot_at(@x + direction.dx, @y + direction.dy)
}

// Counts steps, which are never diagonal.
pub fn Spot.distance(self, other: Spot) -> Int { (@x - other.x).abs() + (@y - other.y).abs() }

// Returns the directions that lead closer to `other`, with the one that has further to go first. In
// a tie, that's east or west.
pub fn Spot.directions_to(self, other: Spot) -> List<Direction> {
  (dx, dy) = (other.x - @x, other.y - @y)
  var directions = List<Direction>()
  if dx != 0 {
    directions.push(if dx > 0 { :east } else { :west })
  }

  if dy != 0 {
    directions.push(if dy > 0 { :south } else { :north })
  }

  if dy.abs() > dx.abs() { directions.reverse() }
  directions
}

pub const all_spots: List<Spot> =
  List.filled_by(cell_count, i => Spot { x: i % width, y: i / width })

pub data Grid<T> { rows: [[T; width]; height] }

pub fn Grid.filled<T: Plain>(value: T) -> Grid<T> { Grid { rows: [[value; width]; height] } }

pub fn Grid.at<T: Plain>(self, spot: Spot) -> T { @rows[spot.y][spot.x] }

pub fn Grid.set<T: Plain>(edit self, spot: Spot, value: T) { @rows[spot.y][spot.x] = value }

expect Spot { x: 0, y: 0 }.next(:east) == Spot { x: 1, y: 0 }
expect Spot { x: 0, y: 0 }.next(:north) is none
expect Spot { x: width - 1, y: 3 }.next(:east) is none
