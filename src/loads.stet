// Splits a route into bag loads, each of which the helper can do by itself.
import ./route { Route }
import ./score { seconds_for }
import ./stretches { Stretch }

// `first` and `last` are positions in the route's trail. Each load starts where the one before it
// ends.
pub data Load { first: Size, last: Size, squares: Int, seconds: Int, has_trip: Bool }

// Picks this load's stretches from all of the route's.
pub fn Load.share_of(self, stretches: [Stretch]) -> [Stretch] {
  start = stretches.partition_point(stretch => stretch.first <= @first)
  end = stretches.partition_point(stretch => stretch.first <= @last)
  stretches[start..end]
}

pub fn loads_of(route: Route) -> List<Load> {
  ends = load_ends(route)
  var loads = List<Load>()
  for i in 1..ends.size {
    start = ends[i - 1]
    end = ends[i]
    loads.push(Load {
      first: start.steps,
      last: end.steps,
      squares: end.squares - start.squares,
      seconds: end.seconds - start.seconds,
      has_trip: end.trips > start.trips,
    })
  }

  loads
}

// All that the mower has done since it set off. A turn isn't counted until the step after it.
data Progress { steps: Size, squares: Size, seconds: Int, trips: Size }

fn Progress.of(mower: Route) -> Progress {
  Progress {
    steps: mower.step_count(),
    squares: mower.cut.size,
    seconds: seconds_for(mower),
    trips: mower.trips,
  }
}

// Walks the route again, and returns the progress at its start and at the end of each load.
fn load_ends(route: Route) -> List<Progress> {
  var mower = Route.new(route.grounds)
  var ends: List<Progress> = [Progress.of(mower)]
  for direction in route.steps() {
    trips = mower.trips
    mower.step(direction) catch _ { panic("a route's own steps are legal") }
    if mower.trips > trips { ends.push(Progress.of(mower)) }
  }

  // Steps that cut nothing after the last trip belong to the load before.
  if mower.trips > 0 and mower.load == 0 { _ = ends.pop() }
  ends.push(Progress.of(mower))
  ends
}
