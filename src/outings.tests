import ./square { Square }
import ./test_helpers/lawns { drawn, hilly_routes, steps, walked }

fn reversal_of(letters: Str) -> List<Direction> {
  reversed_steps(walked(drawn(["H..", "...", "..."]), letters))
}

test "each outing is walked backwards, and they stay in their order" {
  expect reversal_of("ESWN") == steps("SENW")
  expect reversal_of("ESWNEESSWWNN") == steps("SENWSSEENNWW")
}

test "an outing that cuts nothing is reversed by itself" {
  expect reversal_of("ESWNESWNSSEENNWW") == steps("SENWSENWEESSWWNN")
}

test "steps after the last arrival stay as they are" {
  expect reversal_of("ESWNEESS") == steps("SENWEESS")
  expect reversal_of("EES") == steps("EES")
  expect reversal_of("") == []
}

// A plain version, which goes by squares and not by steps.
fn plain_reversed_trail(route: Route) -> List<Square> {
  var trail = List<Square>(), since_heap = List<Square>()
  for square in route.trail {
    if square == route.grounds.heap {
      while since_heap.pop() is some(latest) { trail.push(latest) }
      trail.push(square)
    } else {
      since_heap.push(square)
    }
  }

  trail + since_heap
}

test "the reversed steps go over the same squares as a plain version's" (seed: u64) {
  for route in hilly_routes(seed) {
    var trail: List<Square> = [route.grounds.heap]
    for direction in reversed_steps(route) { trail.push(trail[trail.size - 1].next(direction)) }
    expect trail == plain_reversed_trail(route)
  }
}
