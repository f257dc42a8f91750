// Ways for tests to make grounds, routes and plans.
import random
import ../finish { suggest }
import ../grounds { BagSize, Forbidden, Ground, Grounds }
import ../lawn { Lawn }
import ../plan { Plan, Steps }
import ../route { Route }
import ../square { Area, Direction, Square }
import ../way_back { has_way_back }

// `-` and `|` are slopes that can only be crossed along that line. An arrowhead is a slope that
// can't be crossed against it.
table ground_for(mark: Char) -> Ground? {
  '.'        => :grass
  '#'        => :bed
  '=' or 'H' => :path
  '-'        => :slope(Forbidden { north: true, south: true })
  '|'        => :slope(Forbidden { east: true, west: true })
  '>'        => :slope(Forbidden { west: true })
  '<'        => :slope(Forbidden { east: true })
  'v'        => :slope(Forbidden { north: true })
  '^'        => :slope(Forbidden { south: true })
  else       => none
}

// Makes grounds from a picture, in which H is the heap and the top left square is at 0, 0.
pub fn drawn(rows: [Str], bag_size: BagSize = 100, under_heap: Ground? = :grass) -> Grounds {
  var squares = Map<Square, Ground>(), heap: Square? = none
  for y, row in rows {
    for x, mark in row.char_list() {
      if mark == 'H' { heap = at(x, y) }
      if ground_for(mark) is some(ground) { squares[at(x, y)] = ground }
    }
  }

  Grounds.new(squares, heap else panic("the picture has no heap"), bag_size, under_heap)
}

pub fn at(x: Int, y: Int) -> Square { Square { x, y } }

// Reads steps such as "EES".
pub fn steps(letters: Str) -> List<Direction> {
  letters.char_list().map(letter => {
    Direction.all.first_where(direction => direction.letter == letter) else panic("not a step")
  })
}

pub fn walked(grounds: Grounds, letters: Str = "") -> Route {
  var route = Route.new(Frozen.of(grounds))
  route.follow(steps(letters)) catch _ { panic("a step was refused") }
  route
}

pub fn route_of(letters: Str) -> Steps { Frozen.of(steps(letters)) }

pub fn plan_with(take grounds: Grounds, kept: [Str] = [], walk: Str = "") -> Plan {
  Plan { grounds: Frozen.of(grounds), walk: route_of(walk), kept: kept.map(route_of) }
}

pub fn lawn_with(take grounds: Grounds, kept: [Str] = [], walk: Str = "") -> Lawn {
  Lawn.new(plan_with(grounds, kept, walk))
}

// Generated grounds of up to 6 by 6. Half of the marks are plain grass, so that most of it
// connects.
pub data SmallGrounds {
  marks: [u8; 36],
  columns: Side,
  rows: Side,
  heap: (u8, u8),
  bag_size: SmallBag,
}

type Side = Int where 1 <= it <= 6
type SmallBag = Int where 1 <= it <= 8

pub fn SmallGrounds.grounds(self) -> Grounds {
  marks = "..>.v.#.<.^.=.-.|. ".char_list()
  var squares = Map<Square, Ground>()
  for i in 0..@columns * @rows {
    mark = marks[(Int(@marks[i]) + i) % marks.size]
    if ground_for(mark) is some(ground) { squares[at(i % @columns, i / @columns)] = ground }
  }

  Grounds.new(squares, at(Int(@heap.0) % @columns, Int(@heap.1) % @rows), @bag_size)
}

// Grounds of about 9 by 9 with a small bag, which are large enough for one-way loops to depend on
// others.
pub fn hilly(edit rng: random.Rng) -> Grounds {
  marks = rng.choice([".........#=-|", "....><v^#=", ".><v^><v^#="]) else panic("there are three")
  var rows = List.filled(9, Text())
  for edit row in rows {
    for _ in 0..9 { row.push(marks[rng.below(marks.size)]) }
  }

  rows[4] = "H{rows[4]}"
  drawn(rows.map(row => row[..]), bag_size: 1 + rng.below(6))
}

pub fn any_direction(edit rng: random.Rng) -> Direction { Direction.all[rng.below(4)] }

// A step that the rules allowed, and whether there was a way back to the heap after it.
pub data Attempt { before: Route, direction: Direction, after: Route, is_safe: Bool }

// Tries `count` random steps, and takes those that keep a way back. Returns where that got to, and
// each step that the rules allowed, whether or not it was taken.
pub fn wander(edit rng: random.Rng, take route: Route, count: Int) -> (Route, List<Attempt>) {
  var attempts = List<Attempt>()
  for _ in 0..count {
    direction = any_direction(edit rng)
    var after = copy route
    after.step(direction) catch _ { continue }
    is_safe = has_way_back(after)
    attempts.push(Attempt { before: route, direction, after, is_safe })
    if is_safe { route = after }
  }

  (route, attempts)
}

// A wandering start, and its finish if it has one, on grounds that begin left of and above 0, 0.
pub fn hilly_routes(seed: u64) -> List<Route> {
  var rng = random.new(seed)
  var grounds = hilly(edit rng)
  grounds.paint(Area.between(at(-2, -1), at(-1, -1)), :grass)
  var route = walked(grounds)
  for _ in 0..rng.below(60) {
    route.step(any_direction(edit rng)) catch _ {}
  }

  [route, suggest(route, :time)?.route else route]
}
