// Finds ways for the mower to get from one place to another.
import ./route { Route }
import ./score { step_seconds, trip_seconds, turn_seconds }
import ./square { Direction, Square, quarter_turns }

// Turns take time, so the search tells apart the ways that the mower can face on a square.
data Pose { at: Square, heading: Direction? }

data Candidate { pose: Pose, previous: Pose?, cost: Int, least_total: Int }

// Among equals, the one that has got further goes first, which keeps the search narrow.
fn is_more_promising(a: Candidate, b: Candidate) -> Bool {
  a.least_total < b.least_total or (a.least_total == b.least_total and a.cost > b.cost)
}

// An A* search. A way costs the time that it takes, and the `toll` of each square that it enters.
// A square with no toll can't be entered. `estimate` must never be more than the cost that's left.
fn cheapest_way(
  route: Route,
  is_goal: fn(Square) -> Bool,
  estimate: fn(Pose) -> Int,
  toll: fn(Square) -> Int?,
) -> List<Pose>? {
  start = Pose { at: route.at, heading: route.heading }
  var came_from = Map<Pose, Pose?>(), waiting = Heap<Candidate>()
  waiting.push(
    Candidate { pose: start, previous: none, cost: 0, least_total: 0 },
    is_more_promising,
  )
  while waiting.pop(is_more_promising) is some(candidate) {
    here = candidate.pose
    if came_from.has(here) { continue }
    came_from[here] = candidate.previous
    if is_goal(here.at) { return way_to_pose(came_from, here) }

    for direction in Direction.all {
      pose = Pose { at: here.at.next(direction), heading: direction }
      if came_from.has(pose) or not route.grounds.allows(here.at, direction) { continue }
      extra = toll(pose.at) else continue
      cost = candidate.cost
        + step_seconds
        + quarter_turns(here.heading, direction) * turn_seconds
        + extra
      waiting.push(
        Candidate { pose, previous: here, cost, least_total: cost + estimate(pose) },
        is_more_promising,
      )
    }
  }

  none
}

// Leaves out the pose that the search started from.
fn way_to_pose(came_from: Map<Pose, Pose?>, end: Pose) -> List<Pose> {
  var way = List<Pose>(), pose = end
  while came_from[pose] is some(previous) {
    way.push(pose)
    pose = previous
  }

  way.reversed()
}

fn steps_of(way: [Pose]) -> List<Direction> {
  way.map(pose => pose.heading else panic("a step leaves the mower facing its way"))
}

// The time to reach `goal` over open ground, or a little less.
fn least_seconds(from: Pose, goal: Square) -> Int {
  turns = Direction.all.count(direction => {
    from.heading != direction
      and from.at.next(direction).distance_to(goal) < from.at.distance_to(goal)
  })

  from.at.distance_to(goal) * step_seconds + turns * turn_seconds
}

// The way to the heap that cuts least, and the quickest of those. Returns none if the mower can't
// get there without overfilling the bag or breaking a rule.
pub fn way_to_heap(route: Route) -> List<Direction>? {
  heap = route.grounds.heap
  longer_than_any_detour = route.grounds.squares.size * (step_seconds + 2 * turn_seconds)
  way = try cheapest_way(
    route,
    square => square == heap,
    pose => least_seconds(pose, heap),
    square => if route.is_uncut(square) { longer_than_any_detour } else { 0 },
  )
  if way.count(pose => route.is_uncut(pose.at)) <= route.room() { steps_of(way) } else { none }
}

// What it costs to cut a square in passing, which can break up a lane that's still to be mown.
const stray_cut_seconds = 4

// Goes around the heap if that's quicker than stopping there, and keeps to `is_open` squares.
fn travel_toll(route: Route, square: Square, is_open: fn(Square) -> Bool) -> Int? {
  if not is_open(square) { return none }
  if route.is_uncut(square) { return stray_cut_seconds }
  if square == route.grounds.heap and route.load > 0 { trip_seconds } else { 0 }
}

// A quick way to `goal`. It takes no account of the room in the bag.
pub fn way_to(route: Route, goal: Square, is_open: fn(Square) -> Bool) -> List<Direction>? {
  way = try cheapest_way(
    route,
    square => square == goal,
    pose => least_seconds(pose, goal),
    square => if square == goal { 0 } else { travel_toll(route, square, is_open) },
  )
  steps_of(way)
}

// The goal that's quickest to get to through `is_open` squares.
pub fn nearest(route: Route, is_goal: fn(Square) -> Bool, is_open: fn(Square) -> Bool) -> Square? {
  way = try cheapest_way(route, is_goal, _ => 0, square => if is_open(square) { 0 } else { none })
  way.last()?.at else route.at
}
