// The rules of mowing, in the spec's terms, for claims to be stated in. None of this is built, and
// it calls none of the code that it judges.
//
// A trail is every square that the mower has stood on, in order.
import ./grounds { Grounds }
import ./square { Square }

pub spec fn has_grass(grounds: Grounds, square: Square) -> Bool {
  grounds.squares.get(square) is some(:grass | :slope(_))
}

pub spec fn can_stand_on(grounds: Grounds, square: Square) -> Bool {
  has_grass(grounds, square) or grounds.squares.get(square) == :path
}

pub spec fn are_side_by_side(a: Square, b: Square) -> Bool {
  (a.x == b.x and (a.y == b.y + 1 or b.y == a.y + 1))
    or (a.y == b.y and (a.x == b.x + 1 or b.x == a.x + 1))
}

// Says whether `square` is a slope that forbids the direction from `from` to `to`.
pub spec fn forbids(grounds: Grounds, square: Square, from: Square, to: Square) -> Bool {
  grounds.squares.get(square) is some(:slope(forbidden))
    and ((forbidden.north and to.y < from.y)
      or (forbidden.south and to.y > from.y)
      or (forbidden.west and to.x < from.x)
      or (forbidden.east and to.x > from.x))
}

pub spec fn is_safe_step(grounds: Grounds, from: Square, to: Square) -> Bool {
  are_side_by_side(from, to)
    and can_stand_on(grounds, to)
    and not forbids(grounds, from, from, to)
    and not forbids(grounds, to, from, to)
}

// What's in the bag at the end of a trail. Only the first pass over a square of grass adds to it,
// and the heap empties it.
pub spec fn clippings(grounds: Grounds, trail: [Square]) -> Int {
  claim result >= 0

  square = trail.last() else return 0
  if square == grounds.heap { return 0 }
  before = trail[..trail.size - 1]
  clippings(grounds, before)
    + if has_grass(grounds, square) and not before.has(square) { 1 } else { 0 }
}

// A legal trail starts at the heap, takes only safe steps, and at no point overfills the bag.
pub spec fn is_legal(grounds: Grounds, trail: [Square]) -> Bool {
  if trail.size <= 1 { return trail.size == 1 and trail[0] == grounds.heap }
  is_legal(grounds, trail[..trail.size - 1])
    and is_safe_step(grounds, trail[trail.size - 2], trail[trail.size - 1])
    and clippings(grounds, trail) <= grounds.bag_size
}
