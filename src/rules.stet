// The rules of mowing, in the spec's terms, for claims to be stated in. None of this is built, and
// it calls none of the code that it judges.
//
// A trail is every square that the mower has stood on, in order.
import ./grounds { Grounds }
import ./square { Direction, Square }

pub spec fn has_grass(grounds: Grounds, square: Square) -> Bool {
  grounds.squares.get(square) is some(:grass | :slope(_))
}

pub spec fn can_stand_on(grounds: Grounds, square: Square) -> Bool {
  has_grass(grounds, square) or grounds.squares.get(square) == :path
}

pub spec fn are_side_by_side(a: Square, b: Square) -> Bool {
  (a.x == b.x and (a.y == b.y + 1 or b.y == a.y + 1))
    or (a.y == b.y and (a.x == b.x + 1 or b.x == a.x + 1))
}

// This wraps only so that every square has neighbors. A step that wraps isn't a safe one.
pub spec fn neighbor(square: Square, direction: Direction) -> Square {
  match direction {
    :north => Square { ..square, y: square.y -% 1 }
    :east => Square { ..square, x: square.x +% 1 }
    :south => Square { ..square, y: square.y +% 1 }
    :west => Square { ..square, x: square.x -% 1 }
  }
}

// Says whether `square` is a slope that forbids the direction from `from` to `to`.
pub spec fn forbids(grounds: Grounds, square: Square, from: Square, to: Square) -> Bool {
  grounds.squares.get(square) is some(:slope(forbidden))
    and ((forbidden.north and to.y < from.y)
      or (forbidden.south and to.y > from.y)
      or (forbidden.west and to.x < from.x)
      or (forbidden.east and to.x > from.x))
}

pub spec fn is_safe_step(grounds: Grounds, from: Square, to: Square) -> Bool {
  are_side_by_side(from, to)
    and can_stand_on(grounds, to)
    and not forbids(grounds, from, from, to)
    and not forbids(grounds, to, from, to)
}

// What's in the bag at the end of a trail. Only the first pass over a square of grass adds to it,
// and the heap empties it.
pub spec fn clippings(grounds: Grounds, trail: [Square]) -> Int {
  claim result >= 0

  square = trail.last() else return 0
  if square == grounds.heap { return 0 }
  before = trail[..trail.size - 1]
  clippings(grounds, before)
    + if has_grass(grounds, square) and not before.has(square) { 1 } else { 0 }
}

// A legal trail starts at the heap, takes only safe steps, and at no point overfills the bag.
pub spec fn is_legal(grounds: Grounds, trail: [Square]) -> Bool {
  if trail.size <= 1 { return trail.size == 1 and trail[0] == grounds.heap }
  is_legal(grounds, trail[..trail.size - 1])
    and is_safe_step(grounds, trail[trail.size - 2], trail[trail.size - 1])
    and clippings(grounds, trail) <= grounds.bag_size
}

// A trail of any length, for `any` and `every` to range over.
pub spec data Trail { squares: List<Square> }

// Says whether some legal trail carries on from this one, and ends at the heap.
pub spec fn can_get_back(grounds: Grounds, trail: [Square]) -> Bool {
  any whole: Trail {
    trail.is_prefix_of(whole.squares)
      and is_legal(grounds, whole.squares)
      and whole.squares.last() == grounds.heap
  }
}

// A trail fits the grounds if it keeps the rules, and hasn't stranded the mower.
pub spec fn fits(grounds: Grounds, trail: [Square]) -> Bool {
  is_legal(grounds, trail) and can_get_back(grounds, trail)
}

// A finished trail ends at the heap, and has cut all the grass that any such trail could.
pub spec fn is_finished(grounds: Grounds, trail: [Square]) -> Bool {
  is_legal(grounds, trail) and trail.last() == grounds.heap and every other: List<Square> {
    if is_legal(grounds, other) and other.last() == grounds.heap {
      every square in other {
        if has_grass(grounds, square) { trail.has(square) }
      }
    }
  }
}

// A way takes only safe steps. It may start anywhere, and takes no account of the bag.
pub spec fn is_way(grounds: Grounds, way: [Square], from: Square, to: Square) -> Bool {
  way.first() == from
    and way.last() == to
    and can_stand_on(grounds, from)
    and every i in 1..way.size { is_safe_step(grounds, way[i - 1], way[i]) }
}

pub spec fn leads_to(grounds: Grounds, from: Square, to: Square) -> Bool {
  any way: Trail { is_way(grounds, way.squares, from, to) }
}

// ## Routes as steps

// What `trail` would be after `steps`, if nothing stopped them.
pub spec fn continued(trail: [Square], steps: [Direction]) -> [Square] {
  claim if trail.size > 0 { result.size == trail.size + steps.size }
  claim trail.is_prefix_of(result)

  direction = steps.last() else return trail
  before = continued(trail, steps[..steps.size - 1])
  from = before.last() else return trail
  before + [neighbor(from, direction)]
}

// The trail of a route that's saved or printed as `steps`.
pub spec fn trail_of(grounds: Grounds, steps: [Direction]) -> [Square] {
  continued([grounds.heap], steps)
}

// ## What routes are compared by

// The quarter turns at `b`, on the way from `a` to `c`.
pub spec fn turns_at(a: Square, b: Square, c: Square) -> Int {
  if c == a { 2 } else if c.x - b.x == b.x - a.x and c.y - b.y == b.y - a.y { 0 } else { 1 }
}

// Setting off is free, so it takes three squares to make a turn.
pub spec fn turns(trail: [Square]) -> Int {
  size = trail.size
  if size < 3 { return 0 }
  turns(trail[..size - 1]) + turns_at(trail[size - 3], trail[size - 2], trail[size - 1])
}

// Steps onto grass that the mower has been on before.
pub spec fn repeats(grounds: Grounds, trail: [Square]) -> Int {
  square = trail.last() else return 0
  before = trail[..trail.size - 1]
  repeats(grounds, before) + if has_grass(grounds, square) and before.has(square) { 1 } else { 0 }
}

// Arrivals at the heap with something in the bag.
pub spec fn trips(grounds: Grounds, trail: [Square]) -> Int {
  square = trail.last() else return 0
  before = trail[..trail.size - 1]
  trips(grounds, before)
    + if square == grounds.heap and clippings(grounds, before) > 0 { 1 } else { 0 }
}

// How many squares of grass the trail misses, whether or not they can be reached.
pub spec fn uncut(grounds: Grounds, trail: [Square]) -> Int {
  grounds.squares.keys().count(square => has_grass(grounds, square) and not trail.has(square))
}
