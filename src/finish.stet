// Suggests how to finish a route from wherever the mower is.
import ./mower { Mower }
import ./patches { Grain, Lane, Patch, divide }
import ./reach { Reach, survey }
import ./route { Route }
import ./rules
import ./score { Measure, Score }
import ./search
import ./square { Square, opposite }
import ./way_back { has_way_back }

pub data Finish {
  // The whole route, from its first step.
  route: Route,
  // In the order that they're mown.
  patches: List<Patch>,
  // The grass that can't be reached, row by row.
  left_out: List<Square>,
}

pub fn suggest(route: Route, measure: Measure) -> Finish? {
  // There's a finish unless the route has stranded the mower.
  claim (result is not none) == rules.can_get_back(route.grounds, route.trail)

  // A finish carries on from the route, and ends at the heap.
  claim if result is some(finish) {
    identical(finish.route.grounds, route.grounds)
      and finish.route.trail.size >= route.trail.size
      and finish.route.trail[..route.trail.size] == route.trail
      and finish.route.trail.last() == route.grounds.heap
  }

  // It lists exactly the grass that it doesn't cover.
  claim if result is some(finish) {
    every square: Square {
      finish.left_out.has(square)
        == (rules.has_grass(route.grounds, square) and not finish.route.trail.has(square))
    }
  }

  // No legal trail that ends at the heap could have cut anything on that list.
  claim if result is some(finish) {
    every trail: List<Square> {
      if rules.is_legal(route.grounds, trail) and trail.last() == route.grounds.heap {
        every square in finish.left_out { not trail.has(square) }
      }
    }
  }

  // The screen and the numbered map take their list from the survey, and it's the same list.
  claim if result is some(finish) {
    every square: Square {
      finish.left_out.has(square) == (survey(route.grounds).reason(square) is not none)
    }
  }

  if not has_way_back(route) { return none }

  reach = survey(route.grounds)
  best = best_attempt(route, reach, measure)

  // The planning above isn't proved. Only its steps are used, and what they achieve is checked.
  var finished = copy route
  finished.follow(best.route.steps()[route.step_count()..]) catch _ {
    panic("the plan broke a rule")
  }

  if not finished.is_at_heap() { panic("the plan doesn't end at the heap") }
  left_out = uncut_squares(finished)
  if left_out.any(square => reach.has(square)) { panic("the plan missed grass within reach") }

  Finish { route: finished, patches: best.patches, left_out }
}

fn uncut_squares(route: Route) -> List<Square> {
  claim every square: Square { result.has(square) == route.is_uncut(square) }

  var squares = route.grounds.squares.keys().filter(square => route.is_uncut(square))
  squares.sort_by(square => (square.y, square.x))
  squares
}

// When to go and empty the bag.
type Habit =
  | when_full
  // Before a lane that wouldn't fit.
  | between_lanes
  // That, and also at the end that's nearer the heap, if a lane there and back wouldn't fit.
  | at_near_end

data Attempt { route: Route, patches: List<Patch> }

// No grain or habit suits every lawn, so this tries them all.
fn best_attempt(route: Route, reach: Reach, measure: Measure) -> Attempt {
  mower = Mower.take_over(route) else panic("the plan missed the way back")
  grass = Set.of(uncut_squares(route).filter(square => reach.has(square)))
  var attempts = List<Attempt>()
  for grain in Grain.all {
    divided = divide(route.grounds, copy grass, grain)
    for habit in Habit.all { attempts.push(mow(mower, divided, habit, reach)) }
  }

  best = attempts.find_min_by(attempt => Score.of(attempt.route).rank(measure))
    else panic("there's an attempt for each grain")
  attempts.swap_remove(best)
}

// Always goes on to the patch that has the nearest corner.
fn mow(take mower: Mower, divided: [Patch], habit: Habit, reach: Reach) -> Attempt {
  var patch_at = Map<Square, Size>(), mown = List<Patch>()
  for position, patch in divided {
    for corner in corners(patch) { patch_at[corner] = position }
  }

  while not patch_at.is_empty() {
    start = search.nearest(mower.route, square => patch_at.has(square), square => reach.has(square))
      else panic("every patch is within reach")
    patch = divided[patch_at[start]]
    for corner in corners(patch) { _ = patch_at.swap_remove(corner) }

    is_at_first_lane = start == patch.lanes[0].first or start == patch.lanes[0].last()
    lanes = if is_at_first_lane { patch.lanes } else { patch.lanes.reversed() }
    for lane in lanes { mow_lane(edit mower, lane, habit, reach) }
    mown.push(patch)
  }

  mower.go_to_heap()
  Attempt { route: mower.route, patches: mown }
}

fn corners(patch: Patch) -> [Square; 4] {
  first = patch.lanes[0]
  last = patch.lanes[patch.lanes.size - 1]
  [first.first, first.last(), last.first, last.last()]
}

fn mow_lane(edit mower: Mower, lane: Lane, habit: Habit, reach: Reach) {
  if should_empty_before(mower.route, in_mowing_order(mower.route, lane), habit) {
    mower.go_to_heap()
  }

  for square in in_mowing_order(mower.route, lane) { mower.cut(square, reach) }
}

// The lane's uncut squares, starting from the nearer end unless a slope only allows the other.
fn in_mowing_order(route: Route, lane: Lane) -> List<Square> {
  all = lane.squares()
  squares = all.filter(square => route.is_uncut(square))
  [first, .., last] = squares else return squares
  can_go_forward = all[..all.size - 1].all(square => route.grounds.allows(square, lane.axis.along))
  can_go_backward = all[1..].all(square => route.grounds.allows(square, opposite(lane.axis.along)))
  goes_forward = if can_go_forward == can_go_backward {
    route.at.distance_to(first) <= route.at.distance_to(last)
  } else {
    can_go_forward
  }

  if goes_forward { squares } else { squares.reversed() }
}

fn should_empty_before(route: Route, squares: [Square], habit: Habit) -> Bool {
  [first, .., last] = squares else return false
  heap = route.grounds.heap
  is_at_near_end = first.distance_to(heap) < last.distance_to(heap)
  match habit {
    :when_full => false
    :between_lanes => needs_empty_bag(route, squares.size)
    :at_near_end => needs_empty_bag(route, squares.size)
      or (is_at_near_end and needs_empty_bag(route, 2 * squares.size))
  }
}

fn needs_empty_bag(route: Route, clippings: Int) -> Bool {
  route.room() < clippings <= route.grounds.bag_size
}
