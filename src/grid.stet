// The floor's geometry. Doors stand on every other corner of the squares, as on a chessboard:
//
//     o   +   o        So each side of a square is within reach of just one door, and
//       a   b          wings never collide. A quarter turn of the middle door clockwise
//     +   o   +        carries things from a to b, b to c, c to d and d to a.
//       d   c
//     o   +   o

pub const width = 14
pub const height = 8

pub type Spin = clockwise | counterclockwise

pub table opposite(spin: Spin) -> Spin {
  :clockwise        => :counterclockwise
  :counterclockwise => :clockwise
}

pub table Direction | dx: Int | dy: Int {
  north             | 0       | -1
  east              | 1       | 0
  south             | 0       | 1
  west              | -1      | 0
}

pub fn Direction.turned(self, spin: Spin) -> Direction {
  claim if spin is :clockwise { result.dx == -@dy and result.dy == @dx }
  claim if spin is :counterclockwise { result.dx == @dy and result.dy == -@dx }

  match (self, spin) {
    (:west, :clockwise) | (:east, :counterclockwise) => :north
    (:north, :clockwise) | (:south, :counterclockwise) => :east
    (:east, :clockwise) | (:west, :counterclockwise) => :south
    (:south, :clockwise) | (:north, :counterclockwise) => :west
  }
}

// The square a1 is in the northwest, at x = 0 and y = 0.
pub data Square { x: Int, y: Int } where 0 <= x < width and 0 <= y < height

pub Square is Shown {
  fn text(self) -> Text { "{@column()}{@y + 1}" }
}

// Returns all of them, in reading order.
pub fn squares() -> List<Square> {
  List.filled_by(width * height, index => Square { x: index % width, y: index / width })
}

pub fn Square.column(self) -> Char { Char('a' + u8(@x)) }

// Returns none at the outside wall.
pub fn Square.next(self, direction: Direction) -> Square? {
  x = @x + direction.dx
  y = @y + direction.dy
  if 0 <= x < width and 0 <= y < height { Square { x, y } } else { none }
}

pub fn Square.distance(self, other: Square) -> Int { (@x - other.x).abs() + (@y - other.y).abs() }

// Where a door can stand: the northwest corner of the square that has the same x and y.
pub data Pivot { x: Int, y: Int } where 0 < x < width and 0 < y < height and (x + y) % 2 == 0

// A door is named by two opposite squares of the four around it, as in "a1:b2".
pub Pivot is Shown {
  fn text(self) -> Text {
    "{Square { x: @x - 1, y: @y - 1 }}:{Square { x: @x, y: @y }}"
  }
}

pub fn pivot_at(x: Int, y: Int) -> Pivot? {
  if 0 < x < width and 0 < y < height and (x + y) % 2 == 0 { Pivot { x, y } } else { none }
}

pub fn Pivot.touches(self, square: Square) -> Bool {
  @x - 1 <= square.x <= @x and @y - 1 <= square.y <= @y
}

// Which way something on this square travels if it goes round with the door.
pub fn Pivot.heading(self, square: Square, spin: Spin) -> Direction {
  require @touches(square)

  clockwise: Direction = match (square.x < @x, square.y < @y) {
    (true, true) => :east
    (false, true) => :south
    (false, false) => :west
    (true, false) => :north
  }

  if spin is :clockwise { clockwise } else { clockwise.turned(:clockwise) }
}

pub fn Pivot.carry(self, square: Square, spin: Spin) -> Square {
  require @touches(square)
  claim is_quarter_turn(self, spin, square, result)

  heading = @heading(square, spin)
  Square { x: square.x + heading.dx, y: square.y + heading.dy }
}

// A side of a square, as a door sees it. A wing that points along `arm` closes it, and whoever
// leaves the square by it is going round the pivot with `spin`.
pub data Side { pivot: Pivot, arm: Direction, spin: Spin }

// Returns none if no door can reach that side.
pub fn Square.side(self, direction: Direction) -> Side? {
  is_even = (@x + @y) % 2 == 0
  (x, y, spin) = match (is_even, direction) {
    (true, :north) => (@x, @y, Spin.counterclockwise)
    (true, :west) => (@x, @y, Spin.clockwise)
    (true, :south) => (@x + 1, @y + 1, Spin.counterclockwise)
    (true, :east) => (@x + 1, @y + 1, Spin.clockwise)
    (false, :north) => (@x + 1, @y, Spin.clockwise)
    (false, :east) => (@x + 1, @y, Spin.counterclockwise)
    (false, :south) => (@x, @y + 1, Spin.clockwise)
    (false, :west) => (@x, @y + 1, Spin.counterclockwise)
  }

  Side { pivot: try pivot_at(x, y), arm: direction.turned(opposite(spin)), spin }
}

// The terms below are for claims. They use plain coordinates, in half squares, and none of the case
// by case reasoning above.

// Rotating the middle of `from` by 90 degrees about the pivot gives the middle of `to`.
pub spec fn is_quarter_turn(pivot: Pivot, spin: Spin, from: Square, to: Square) -> Bool {
  (x, y) = offset(pivot, from)
  x.abs() == 1
    and y.abs() == 1
    and offset(pivot, to) == if spin is :clockwise { (-y, x) } else { (y, -x) }
}

// The square lies between where a wing points before a turn, and where it points after.
pub spec fn passes_over(pivot: Pivot, arm: Direction, spin: Spin, square: Square) -> Bool {
  offset(pivot, square) == (arm.dx + arm.turned(spin).dx, arm.dy + arm.turned(spin).dy)
}

// The middle of a wing is halfway between the middles of two neighboring squares.
pub spec fn lies_between(pivot: Pivot, arm: Direction, a: Square, b: Square) -> Bool {
  2 * pivot.x + arm.dx == a.x + b.x + 1 and 2 * pivot.y + arm.dy == a.y + b.y + 1
}

spec fn offset(pivot: Pivot, square: Square) -> (Int, Int) {
  (2 * (square.x - pivot.x) + 1, 2 * (square.y - pivot.y) + 1)
}
