// Places on the map, and the four ways to go from one to the next.
import ./rules

pub table Direction | dx: Int | dy: Int | letter: Char {
  north             | 0       | -1      | 'N'
  east              | 1       | 0       | 'E'
  south             | 0       | 1       | 'S'
  west              | -1      | 0       | 'W'
}

pub table opposite(direction: Direction) -> Direction {
  :north => :south
  :east  => :west
  :south => :north
  :west  => :east
}

// An about-turn is two quarter turns. A mower that hasn't moved yet can be pointed any way.
pub fn quarter_turns(heading: Direction?, next: Direction) -> Size {
  from = heading else return 0
  if next == from { 0 } else if next == opposite(from) { 2 } else { 1 }
}

// A square is one cutting width on each side. x grows to the east, and y to the south.
pub data Square { x: Int, y: Int }

pub fn Square.next(self, direction: Direction) -> Square {
  Square { x: @x + direction.dx, y: @y + direction.dy }
}

// Returns none unless the two squares share a side.
pub fn Square.direction_to(self, other: Square) -> Direction? {
  claim if result is some(direction) { rules.neighbor(self, direction) == other }

  Direction.all.first_where(direction => @next(direction) == other)
}

// The number of steps to `other` if nothing is in the way.
pub fn Square.distance_to(self, other: Square) -> Int {
  (@x - other.x).abs() + (@y - other.y).abs()
}

// A rectangle of squares, which includes all four of its edges.
pub data Area { left: Int, top: Int, right: Int, bottom: Int }

pub fn Area.between(a: Square, b: Square) -> Area {
  Area { left: min(a.x, b.x), top: min(a.y, b.y), right: max(a.x, b.x), bottom: max(a.y, b.y) }
}

pub fn Area.including(self, square: Square) -> Area {
  Area {
    left: min(@left, square.x),
    top: min(@top, square.y),
    right: max(@right, square.x),
    bottom: max(@bottom, square.y),
  }
}

pub fn Area.has(self, square: Square) -> Bool {
  @left <= square.x <= @right and @top <= square.y <= @bottom
}

pub fn Area.squares(self) -> List<Square> {
  var squares = List<Square>()
  for y in @top..=@bottom {
    for x in @left..=@right { squares.push(Square { x, y }) }
  }

  squares
}

// People count columns and rows from 1, starting at the top left of the map.
pub fn Area.column_of(self, square: Square) -> Int { square.x - @left + 1 }
pub fn Area.row_of(self, square: Square) -> Int { square.y - @top + 1 }

pub fn Area.name_of(self, square: Square) -> Text {
  "column {@column_of(square)}, row {@row_of(square)}"
}

expect quarter_turns(none, :west) == 0 and quarter_turns(:west, :west) == 0
expect quarter_turns(:west, :north) == 1 and quarter_turns(:west, :east) == 2
expect Square { x: 2, y: 2 }.direction_to(Square { x: 2, y: 1 }) == :north
expect Square { x: 2, y: 2 }.direction_to(Square { x: 3, y: 1 }) is none

test "squares are named from the top left corner, wherever that is" {
  area = Area.between(Square { x: 4, y: -2 }, Square { x: -1, y: 3 })
  expect area.name_of(Square { x: -1, y: -2 }) == "column 1, row 1"
  expect area.name_of(Square { x: 4, y: 0 }) == "column 6, row 3"
}
