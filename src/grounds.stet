// The map that the groundskeeper draws, and where it lets a mower go.
import ./square { Area, Direction, Square, opposite }

// The directions in which a slope must not be crossed.
pub data Forbidden {
  north: Bool = false,
  east: Bool = false,
  south: Bool = false,
  west: Bool = false,
}

pub fn Forbidden.has(self, direction: Direction) -> Bool {
  match direction {
    :north => @north
    :east => @east
    :south => @south
    :west => @west
  }
}

pub fn Forbidden.toggle(edit self, direction: Direction) {
  match direction {
    :north => @north = not @north
    :east => @east = not @east
    :south => @south = not @south
    :west => @west = not @west
  }
}

pub fn Forbidden.directions(self) -> List<Direction> {
  Direction.all.filter(direction => @has(direction))
}

// A slope is grass too. A path can be walked on, but has nothing to cut.
pub type Ground = grass | slope(Forbidden) | bed | path

// How many squares' clippings the bag holds.
pub type BagSize = Size where it >= 1

// A square that isn't in `squares` is outside the grounds, so a map can grow in any direction.
pub type Grounds {
  pub readonly squares: Map<Square, Ground>,
  pub readonly heap: Square,
  // What the heap covers, or none if that's outside the grounds. It has no effect on mowing.
  pub readonly under_heap: Ground?,
  pub readonly bag_size: BagSize,
}
  // The mower can always stand at the heap, and there's nothing to cut there.
  claim @squares.get(@heap) == :path

pub fn Grounds.new(
  take squares: Map<Square, Ground>,
  heap: Square,
  bag_size: BagSize,
  under_heap: Ground? = :grass,
) -> Grounds {
  squares[heap] = :path
  Grounds { squares, heap, under_heap, bag_size }
}

// What she has painted on a square, whether or not the heap covers it.
pub spec fn ground_at(grounds: Grounds, square: Square) -> Ground? {
  if square == grounds.heap { grounds.under_heap } else { grounds.squares.get(square) }
}

pub fn Grounds.is_grass(self, square: Square) -> Bool {
  @squares.get(square) is some(:grass | :slope(_))
}

pub fn Grounds.grass_count(self) -> Int { @squares.count((square, _) => @is_grass(square)) }

// The smallest rectangle that holds everything that's drawn.
pub fn Grounds.bounds(self) -> Area {
  claim every square, _ in @squares { result.has(square) }

  var area = Area.between(@heap, @heap)
  for square, _ in @squares { area = area.including(square) }
  area
}

pub type Obstacle = edge | bed | slope

// Returns what stops a step from `from`. A slope counts whether the step is onto it or off it.
pub fn Grounds.obstacle(self, from: Square, direction: Direction) -> Obstacle? {
  ahead = @squares.get(from.next(direction)) else return :edge
  if ahead is :bed { return :bed }
  if ahead is :slope(forbidden) and forbidden.has(direction) { return :slope }
  if @squares.get(from) is some(:slope(forbidden)) and forbidden.has(direction) { return :slope }
  none
}

pub fn Grounds.allows(self, from: Square, direction: Direction) -> Bool {
  @obstacle(from, direction) is none
}

// Says whether a mower on the square that's next to `to`, on this side, could step to `to`.
pub fn Grounds.allows_from(self, to: Square, side: Direction) -> Bool {
  from = to.next(side)
  @squares.get(from) is some(ground) and ground is not :bed and @allows(from, opposite(side))
}

// Covers `area` with `ground`, or erases it if that's none. The heap stays on top.
pub fn Grounds.paint(edit self, area: Area, ground: Ground?) {
  claim @heap == old @heap and @bag_size == old @bag_size
  claim every square: Square {
    ground_at(self, square) == if area.has(square) { ground } else { ground_at(old self, square) }
  }

  for y in area.top..=area.bottom {
    invariant every square: Square {
      is_painted = area.has(square) and square.y < y
      ground_at(self, square) == if is_painted { ground } else { ground_at(old self, square) }
    }

    for x in area.left..=area.right {
      invariant every square: Square {
        is_painted = area.has(square) and (square.y < y or (square.y == y and square.x < x))
        ground_at(self, square) == if is_painted { ground } else { ground_at(old self, square) }
      }

      square = Square { x, y }
      if square == @heap { @under_heap = ground } else { set_ground(edit @squares, square, ground) }
    }
  }
}

pub fn Grounds.move_heap(edit self, to: Square) {
  claim @heap == to and @bag_size == old @bag_size
  claim every square: Square { ground_at(self, square) == ground_at(old self, square) }

  set_ground(edit @squares, @heap, @under_heap)
  @under_heap = @squares.get(to)
  @squares[to] = :path
  @heap = to
}

fn set_ground(edit squares: Map<Square, Ground>, square: Square, ground: Ground?) {
  if ground is some(chosen) { squares[square] = chosen } else { _ = squares.swap_remove(square) }
}

pub fn Grounds.set_bag_size(edit self, bag_size: BagSize) { @bag_size = bag_size }
