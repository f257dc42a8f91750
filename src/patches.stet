// Divides grass into simple patches, each of which is mown back and forth in straight lanes.
import ./grounds { Grounds }
import ./square { Direction, Square, opposite }

pub table Axis | along: Direction {
  east_west    | :east
  north_south  | :south
}

// Which way lanes run where the slopes leave a choice.
pub type Grain = longest | east_west | north_south

// `first` is the west or the north end.
pub data Lane { axis: Axis, first: Square, length: Int }

pub fn Lane.square(self, index: Int) -> Square {
  Square { x: @first.x + @axis.along.dx * index, y: @first.y + @axis.along.dy * index }
}

pub fn Lane.last(self) -> Square { @square(@length - 1) }

pub fn Lane.squares(self) -> List<Square> { List.filled_by(@length, index => @square(index)) }

// The row or the column that the lane is in.
fn Lane.line(self) -> Int {
  if @axis is :east_west { @first.y } else { @first.x }
}

// Where the lane starts and ends on its line.
fn Lane.span(self) -> (Int, Int) {
  start = if @axis is :east_west { @first.x } else { @first.y }
  (start, start + @length - 1)
}

// Lanes that lie side by side, in order.
pub data Patch { lanes: List<Lane> }

// Which ways the slopes have to let the mower go, from each square of a lane to the next.
type Passable = both_ways | either_way

pub fn divide(grounds: Grounds, take grass: Set<Square>, grain: Grain) -> List<Patch> {
  var lanes = List<Lane>()
  favored: Axis = if grain is :north_south { :north_south } else { :east_west }
  if grain is not :longest {
    lanes.append(take_lanes(grounds, edit grass, [favored], :both_ways))
  }

  lanes.append(take_lanes(grounds, edit grass, Axis.all, :both_ways))

  // After a one-way lane, the mower has to come around again, so those are a last resort.
  lanes.append(take_lanes(grounds, edit grass, Axis.all, :either_way))
  for square in grass { lanes.push(Lane { axis: favored, first: square, length: 1 }) }

  stack(lanes)
}

fn comes_first(a: Lane, b: Lane) -> Bool {
  (-a.length, Int(a.axis), a.line(), a.span()) < (-b.length, Int(b.axis), b.line(), b.span())
}

// Takes lanes of two squares or more out of `grass`, always choosing the longest that's left.
fn take_lanes(
  grounds: Grounds,
  edit grass: Set<Square>,
  axes: [Axis],
  passable: Passable,
) -> List<Lane> {
  var candidates = Heap<Lane>(), taken = List<Lane>()
  for axis in axes {
    for square in grass {
      if lane_from(grounds, grass, square, axis, passable) is some(lane) {
        candidates.push(lane, comes_first)
      }
    }
  }

  while candidates.pop(comes_first) is some(lane) {
    squares = lane.squares()
    if squares.all(square => grass.has(square)) {
      for square in squares { grass.swap_remove(square) }
      taken.push(lane)
      continue
    }

    // A longer lane has crossed this one, so its pieces have to wait their turn.
    for square in squares {
      if lane_from(grounds, grass, square, lane.axis, passable) is some(piece) {
        candidates.push(piece, comes_first)
      }
    }
  }

  taken
}

// Returns none unless a lane of two squares or more begins at `first`.
fn lane_from(
  grounds: Grounds,
  grass: Set<Square>,
  first: Square,
  axis: Axis,
  passable: Passable,
) -> Lane? {
  if is_joined(grounds, grass, first.next(opposite(axis.along)), axis, passable) { return none }

  var lane = Lane { axis, first, length: 1 }
  while is_joined(grounds, grass, lane.last(), axis, passable) { lane.length += 1 }
  if lane.length > 1 { lane } else { none }
}

// Says whether a lane can run between `square` and the next one along.
fn is_joined(
  grounds: Grounds,
  grass: Set<Square>,
  square: Square,
  axis: Axis,
  passable: Passable,
) -> Bool {
  next = square.next(axis.along)
  if not grass.has(square) or not grass.has(next) { return false }
  forward = grounds.allows(square, axis.along)
  backward = grounds.allows(next, opposite(axis.along))
  match passable {
    :both_ways => forward and backward
    :either_way => forward or backward
  }
}

// A patch's edge may slant or curve by this many squares from one lane to the next.
const max_stagger = 2

fn Lane.continues(self, previous: Lane) -> Bool {
  (start, end) = @span()
  (previous_start, previous_end) = previous.span()
  start <= previous_end
    and previous_start <= end
    and (start - previous_start).abs() <= max_stagger
    and (end - previous_end).abs() <= max_stagger
}

fn stack(take lanes: List<Lane>) -> List<Patch> {
  lanes.sort_by(lane => (Int(lane.axis), lane.line(), lane.span()))

  // For each line, the lanes there that a patch ends with so far, and that patch's position.
  var patches = List<Patch>(), ends = Map<(Axis, Int), List<(Lane, Size)>>()
  for lane in lanes {
    edit beside = ends.get_or_insert((lane.axis, lane.line() - 1), [])
    position = if beside.find_where(((previous, _)) => lane.continues(previous)) is some(found) {
      beside.remove(found).1
    } else {
      patches.push(Patch { lanes: [] })
      patches.size - 1
    }

    patches[position].lanes.push(lane)
    ends.get_or_insert((lane.axis, lane.line()), []).push((lane, position))
  }

  patches
}
