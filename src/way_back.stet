// Decides whether a route has stranded the mower. The searches in ./search find quick ways, and
// aren't proved. This one takes no account of time, and is.
import ./route { Route }
import ./rules { Trail }
import ./square { Direction, Square }

// For each square that the mower can get to, the least that's in the bag when it does.
type LeastInBag = Map<Square, Size>

// A breadth-first search from the mower, in which steps that add no clippings go first.
pub fn has_way_back(route: Route) -> Bool {
  claim result == rules.can_get_back(route.grounds, route.trail)

  var leanest: LeastInBag = Map(), waiting = Deque<Square>()
  leanest[route.at] = route.load
  waiting.push_back(route.at)
  while waiting.pop_front() is some(from) {
    invariant is_in_order(route, leanest, waiting.items(), none)

    if from == route.grounds.heap { return true }
    try_step(route, from, :north, edit leanest, edit waiting)
    try_step(route, from, :east, edit leanest, edit waiting)
    try_step(route, from, :south, edit leanest, edit waiting)
    try_step(route, from, :west, edit leanest, edit waiting)
  }

  prove every whole: Trail {
    not (route.trail.is_prefix_of(whole.squares)
      and rules.is_legal(route.grounds, whole.squares)
      and whole.squares.last() == route.grounds.heap)
  } by {
    no_escape(route, leanest, whole.squares)
  }

  false
}

// Records the step if it's the leanest way yet to where it leads, and has that square wait its
// turn.
fn try_step(
  route: Route,
  from: Square,
  direction: Direction,
  edit leanest: LeastInBag,
  edit waiting: Deque<Square>,
) {
  proved require leanest.has(from) and is_in_order(route, leanest, waiting.items(), from)
  claim leanest.has(from) and is_in_order(route, leanest, waiting.items(), from)
  claim is_tried(route, leanest, from, rules.neighbor(from, direction))
  claim every to: Square {
    if is_tried(route, old leanest, from, to) { is_tried(route, leanest, from, to) }
  }

  if not route.grounds.allows(from, direction) { return }
  to = from.next(direction)
  is_uncut = route.is_uncut(to)
  load = leanest[from] + if is_uncut { 1 } else { 0 }
  if load > route.grounds.bag_size or (leanest.get(to) is some(known) and known <= load) { return }
  proof one_more_step(route, from, leanest[from], to)
  leanest[to] = load
  if is_uncut { waiting.push_back(to) } else { waiting.push_front(to) }
}

// What the search keeps true. `current` is the square whose steps are being tried.
spec fn is_in_order(
  route: Route,
  leanest: LeastInBag,
  waiting: [Square],
  current: Square?,
) -> Bool {
  (leanest.get(route.at) is some(load) and load <= route.load)
    and (every square in waiting { leanest.has(square) })
    and (every square, least in leanest { can_arrive(route, square, least) })
    and every square, _ in leanest {
      square == current or waiting.has(square) or is_settled(route, leanest, square)
    }
}

spec fn added_by(route: Route, square: Square) -> Int {
  if rules.has_grass(route.grounds, square) and not route.trail.has(square) { 1 } else { 0 }
}

spec fn is_arrival(route: Route, trail: [Square], square: Square, load: Int) -> Bool {
  route.trail.is_prefix_of(trail)
    and rules.is_legal(route.grounds, trail)
    and trail.last() == square
    and rules.clippings(route.grounds, trail) <= load
}

// Says whether the route can go on to `square`, and have at most `load` in the bag there.
spec fn can_arrive(route: Route, square: Square, load: Int) -> Bool {
  any trail: Trail { is_arrival(route, trail.squares, square, load) }
}

spec fn is_tried(route: Route, leanest: LeastInBag, from: Square, to: Square) -> Bool {
  load_before = leanest.get(from) else return false
  load = load_before + added_by(route, to)
  if rules.is_safe_step(route.grounds, from, to) and load <= route.grounds.bag_size {
    leanest.get(to) is some(known) and known <= load
  } else {
    true
  }
}

// Says whether `from` isn't the heap, and every step from it has been tried.
spec fn is_settled(route: Route, leanest: LeastInBag, from: Square) -> Bool {
  from != route.grounds.heap
    and is_tried(route, leanest, from, rules.neighbor(from, :north))
    and is_tried(route, leanest, from, rules.neighbor(from, :east))
    and is_tried(route, leanest, from, rules.neighbor(from, :south))
    and is_tried(route, leanest, from, rules.neighbor(from, :west))
}

proof fn arrives_by(route: Route, trail: Trail, square: Square, load: Int) {
  require is_arrival(route, trail.squares, square, load)
  claim can_arrive(route, square, load)
}

proof fn one_more_step(route: Route, from: Square, load: Int, to: Square) {
  require can_arrive(route, from, load), rules.is_safe_step(route.grounds, from, to)
  require load + added_by(route, to) <= route.grounds.bag_size
  claim can_arrive(route, to, load + added_by(route, to))

  prove every trail: Trail {
    if is_arrival(route, trail.squares, from, load) {
      can_arrive(route, to, load + added_by(route, to))
    }
  } by {
    arrives_by(route, Trail { squares: trail.squares + [to] }, to, load + added_by(route, to))
  }
}

// Once every square is settled, a trail that carries on from the route never leaves them, and its
// bag is at least as full as `leanest` says.
proof fn no_escape(route: Route, leanest: LeastInBag, trail: [Square]) {
  require leanest.get(route.at) is some(load) and load <= route.load
  require every square, _ in leanest { is_settled(route, leanest, square) }
  claim if route.trail.is_prefix_of(trail) and rules.is_legal(route.grounds, trail) {
    every i in route.trail.size - 1..trail.size {
      leanest.get(trail[i]) is some(load) and load <= rules.clippings(route.grounds, trail)
    }
  }

  if trail.size > route.trail.size { no_escape(route, leanest, trail[..trail.size - 1]) }
}
