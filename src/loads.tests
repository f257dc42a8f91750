import ./test_helpers/lawns { drawn, hilly_routes, walked }

// The squares and seconds of each load, and whether it has a trip.
fn loads_for(rows: [Str], letters: Str) -> List<(Int, Int, Bool)> {
  loads_of(walked(drawn(rows, bag_size: 4), letters))
    .map(load => { (load.squares, load.seconds, load.has_trip) })
}

const two_rows: List<Str> = ["H...", "...."]

test "a load ends with each trip, and the turn at the heap belongs to the next" {
  expect loads_for(two_rows, "EEEWWWSEEEWWWN") == [(3, 57, true), (4, 68, true)]
}

test "steps after the last trip are a load only if they cut something" {
  expect loads_for(two_rows, "EEEWWWSE") == [(3, 57, true), (2, 8, false)]
  expect loads_for(two_rows, "EEEWWWEW") == [(3, 71, true)]
}

test "coming to the heap with an empty bag doesn't end a load" {
  expect loads_for(two_rows, "EEEWWWEWSEEEWWWN") == [(3, 57, true), (4, 82, true)]
}

test "a route with no trip is one load" {
  expect loads_for(two_rows, "EE") == [(2, 2, false)]
  expect loads_for(["H=."], "EW") == [(0, 8, false)]
  expect loads_for(["H=."], "") == [(0, 0, false)]
}

// A plain version, which charges each step to a load as it's taken.
fn plain_loads(route: Route) -> List<Load> {
  trail = route.trail
  var loads = List<Load>()
  var load = Load { first: 0, last: 0, squares: 0, seconds: 0, has_trip: false }
  for i in 1..trail.size {
    load.last = i
    load.seconds += 1
    if i >= 2 and trail[i] == trail[i - 2] {
      load.seconds += 6
    } else if i >= 2 and trail[i].x != trail[i - 2].x and trail[i].y != trail[i - 2].y {
      load.seconds += 3
    }

    if route.grounds.is_grass(trail[i]) and not trail[..i].has(trail[i]) { load.squares += 1 }
    if trail[i] == route.grounds.heap and load.squares > 0 {
      loads.push(Load { ..load, seconds: load.seconds + 45, has_trip: true })
      load = Load { first: i, last: i, squares: 0, seconds: 0, has_trip: false }
    }
  }

  if load.squares == 0 and loads.pop() is some(before) {
    load = Load { ..before, last: load.last, seconds: before.seconds + load.seconds }
  }

  loads + [load]
}

test "the loads agree with a plain version" (seed: u64) {
  for route in hilly_routes(seed) { expect loads_of(route) == plain_loads(route) }
}
