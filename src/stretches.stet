// Splits a route into the straight stretches of cutting that a person follows.
import ./route { Route }
import ./square { Direction, Square }

// Stretches are numbered from 1. `first` and `last` are positions in the route's trail. A single
// square has no direction.
pub data Stretch { number: Int, first: Size, last: Size, direction: Direction? }

// Every square that's cut is in one stretch, at the mower's first pass over it.
pub fn stretches_of(route: Route) -> List<Stretch> {
  var stretches = List<Stretch>(), cut = Set<Square>()
  for before, direction in route.steps() {
    position = before + 1
    square = route.trail[position]
    if not route.grounds.is_grass(square) or not cut.add(square) { continue }
    if edit stretches.last() is some(stretch)
        and stretch.last == before
        and (stretch.direction is none or stretch.direction == direction) {
      stretch.last = position
      stretch.direction = direction
    } else {
      number = stretches.size + 1
      stretches.push(Stretch { number, first: position, last: position, direction: none })
    }
  }

  stretches
}

pub table arrow(direction: Direction?) -> Str {
  :north => "^"
  :east  => ">"
  :south => "v"
  :west  => "<"
  none   => "*"
}
