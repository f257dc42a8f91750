// Splits a route into bag loads, each of which the helper can do by itself.
import ./grounds { Grounds }
import ./route { Route }
import ./rules
import ./score { seconds_for }
import ./square { Square }
import ./stretches { Stretch }

// `first` and `last` are positions in the route's trail. Each load starts where the one before it
// ends.
pub data Load { first: Size, last: Size, squares: Int, seconds: Int, has_trip: Bool }

// Picks this load's stretches from all of the route's.
pub fn Load.share_of(self, stretches: [Stretch]) -> [Stretch] {
  start = stretches.partition_point(stretch => stretch.first <= @first)
  end = stretches.partition_point(stretch => stretch.first <= @last)
  stretches[start..end]
}

// The time that a trail takes, by the weights in the README.
spec fn time_of(grounds: Grounds, trail: [Square]) -> Int {
  trail.size - 1 + 3 * rules.turns(trail) + 45 * rules.trips(grounds, trail)
}

// Says whether the loads take every step of the route, in order and just once.
pub spec fn are_all_of(loads: [Load], route: Route) -> Bool {
  loads.size > 0
    and loads[0].first == 0
    and loads[loads.size - 1].last == route.trail.size - 1
    and (every load in loads { load.first <= load.last < route.trail.size })
    and every i in 1..loads.size { loads[i].first == loads[i - 1].last }
}

// Says whether a load has just the squares, the time and the trip that its steps add to the route.
spec fn is_true_to(load: Load, route: Route) -> Bool {
  if not load.first <= load.last < route.trail.size { return false }
  grounds = route.grounds
  before = route.trail[..load.first + 1]
  after = route.trail[..load.last + 1]
  load.squares == rules.uncut(grounds, before) - rules.uncut(grounds, after)
    and load.seconds == time_of(grounds, after) - time_of(grounds, before)
    and Int(load.has_trip) == rules.trips(grounds, after) - rules.trips(grounds, before)
}

pub fn loads_of(route: Route) -> List<Load> {
  claim are_all_of(result, route)
  claim every load in result { is_true_to(load, route) }
  claim result.sum(load => load.squares) == route.cut.size
  claim result.sum(load => load.seconds) == time_of(route.grounds, route.trail)

  // No load is more than a bagful, and only a route that cuts nothing has an empty one.
  claim every load in result { load.squares <= route.grounds.bag_size }
  claim result.size == 1 or every load in result { load.squares > 0 }

  // He starts each load but the first at the heap, having just emptied the bag.
  claim every load in result[..result.size - 1] {
    load.has_trip and route.trail[load.last] == route.grounds.heap
  }

  ends = load_ends(route)
  var loads = List<Load>()
  for i in 1..ends.size {
    invariant loads.sum(load => load.squares) == ends[i - 1].squares
    invariant loads.sum(load => load.seconds) == ends[i - 1].seconds

    start = ends[i - 1]
    end = ends[i]
    loads.push(Load {
      first: start.steps,
      last: end.steps,
      squares: end.squares - start.squares,
      seconds: end.seconds - start.seconds,
      has_trip: end.trips > start.trips,
    })
  }

  loads
}

// All that the mower has done since it set off. A turn isn't counted until the step after it.
data Progress { steps: Size, squares: Size, seconds: Int, trips: Size }

fn Progress.of(mower: Route) -> Progress {
  Progress {
    steps: mower.step_count(),
    squares: mower.cut.size,
    seconds: seconds_for(mower),
    trips: mower.trips,
  }
}

spec fn is_progress_on(progress: Progress, route: Route) -> Bool {
  if progress.steps >= route.trail.size { return false }
  trail = route.trail[..progress.steps + 1]
  progress.squares == rules.uncut(route.grounds, []) - rules.uncut(route.grounds, trail)
    and progress.seconds == time_of(route.grounds, trail)
    and progress.trips == rules.trips(route.grounds, trail)
}

// Says whether each of `ends` after the first is at the heap, one trip and at most a bagful later.
spec fn are_trips(ends: [Progress], route: Route) -> Bool {
  ends.size > 0
    and ends[0] == Progress { steps: 0, squares: 0, seconds: 0, trips: 0 }
    and (every end in ends {
      is_progress_on(end, route) and route.trail[end.steps] == route.grounds.heap
    })
    and every i in 1..ends.size {
      ends[i].steps > ends[i - 1].steps
        and ends[i].trips == ends[i - 1].trips + 1
        and 0 < ends[i].squares - ends[i - 1].squares <= route.grounds.bag_size
    }
}

// Walks the route again, and returns the progress at its start and at the end of each load.
fn load_ends(route: Route) -> List<Progress> {
  claim result.size >= 2 and are_trips(result[..result.size - 1], route)
  claim {
    start = result[result.size - 2]
    end = result[result.size - 1]
    is_progress_on(end, route)
      and start.steps <= end.steps == route.trail.size - 1
      and 0 <= end.trips - start.trips <= 1
      and end.squares - start.squares <= route.grounds.bag_size
      and (result.size == 2 or end.squares > start.squares)
  }

  var mower = Route.new(route.grounds)
  var ends: List<Progress> = [Progress.of(mower)]
  for done, direction in route.steps() {
    invariant identical(mower.grounds, route.grounds) and mower.trail == route.trail[..done + 1]
    invariant are_trips(ends, route) and ends.size == mower.trips + 1
    invariant {
      latest = ends[ends.size - 1]
      latest.steps <= done
        and latest.trips == mower.trips
        and latest.squares + mower.load == mower.cut.size
    }

    trips = mower.trips
    mower.step(direction) catch _ { panic("a route's own steps are legal") }
    prove mower.trail == route.trail[..done + 2]
    if mower.trips > trips {
      end = Progress.of(mower)
      prove is_progress_on(end, route) and route.trail[end.steps] == route.grounds.heap
      prove end.steps > ends[ends.size - 1].steps and end.trips == ends[ends.size - 1].trips + 1
      prove 0 < end.squares - ends[ends.size - 1].squares <= route.grounds.bag_size
      ends.push(end)
    }
  }

  // Steps that cut nothing after the last trip belong to the load before.
  if mower.trips > 0 and mower.load == 0 { _ = ends.pop() }
  ends.push(Progress.of(mower))
  ends
}
