import random
import ./grounds { BagSize, Forbidden, Grounds }
import ./square { Area, Direction }
import ./test_helpers/lawns { SmallGrounds, at, drawn, hilly, steps, walked, wander }

fn finished(route: Route, measure: Measure = :time) -> Finish {
  suggest(route, measure) else panic("it's stranded")
}

test "a plain lawn is mown back and forth with no repeats" {
  finish = finished(walked(drawn(["H....", "=...."])))
  expect finish.route.steps() == steps("EEEESWWWWN")
  expect finish.patches.size == 1 and finish.left_out.is_empty()
}

test "a finish carries on from the middle of a route, with a full bag" {
  finish = finished(walked(drawn(["H...", "...."], bag_size: 2), "SE"))
  expect finish.route.steps()[..4] == steps("SEWN") and finish.route.cut.size == 7
}

test "a finished route needs nothing more, and nor do grounds with no grass" {
  expect finished(walked(drawn(["H."]), "EW")).route.steps() == steps("EW")
  expect finished(walked(drawn(["H="]))).route.steps().is_empty()
}

test "what can't be reached is listed row by row" {
  finish = finished(walked(drawn(["H.#.", ".v##", "#.#."])))
  expect finish.left_out == [at(3, 0), at(1, 2), at(3, 2)] and finish.route.cut.size == 3
}

test "a stranded mower has no finish" { expect suggest(walked(drawn(["H>."]), "E"), :time) is none }

test "the measure decides between fuller bags and less repeated ground" {
  route =
    walked(drawn(["H......", "=......", "=......", "=......", "=......", "=......"], bag_size: 10))
  by_trips = finished(route, :trips).route
  by_repeats = finished(route, :repeats).route
  expect by_trips.trips == 4 and by_trips.trips < by_repeats.trips
  expect by_repeats.repeats < by_trips.repeats
}

// A slope with the heap to its northwest, and a flat margin that leaves room to go around the heap.
fn hillside(columns: Int, rows: Int, forbidden: Forbidden, bag_size: BagSize) -> Grounds {
  var grounds = Grounds.new(Map(), at(0, 0), bag_size)
  grounds.paint(Area.between(at(0, 0), at(columns - 1, rows - 1)), :grass)
  grounds.paint(Area.between(at(2, 2), at(columns - 3, rows - 3)), :slope(forbidden))
  grounds
}

test "a long way back is cut by the bagful, and not a square at a time" {
  route = finished(walked(hillside(20, 14, Forbidden { north: true, east: true }, 4))).route
  expect route.cut.size == 279 and route.trips <= 75  // There are 70 bagfuls.
}

test "on any hillside, a finish makes at most half again as many trips as it has bagfuls" (
  forbidden: Forbidden,
  seed: u64,
) {
  var rng = random.new(seed)
  grounds = hillside(10 + rng.below(10), 10 + rng.below(6), forbidden, 3 + rng.below(14))
  route = finished(walked(grounds), :trips).route
  expect 2 * route.trips <= 3 * route.cut.size.ceil_div(grounds.bag_size)
}

test "lawns with many one-way slopes and small bags are finished" {
  var rng = random.new(1)
  for _ in 0..150 {
    grounds = hilly(edit rng)
    expect finished(walked(grounds)).left_out.size == survey(grounds).out_of_reach_count()
  }
}

test "such lawns are finished from part of the way through a long walk" (
  seed: u64,
  measure: Measure,
) {
  var rng = random.new(seed)
  start = walked(hilly(edit rng))
  count = rng.below(200)
  (route, _) = wander(edit rng, start, count)
  expect finished(route, measure).left_out.size == survey(route.grounds).out_of_reach_count()
}

// The pictures in ./test_helpers/lawns have only six of the sixteen kinds of slope.
test "lawns with slopes of every kind are finished" (slopes: [Forbidden; 12], seed: u64) {
  var rng = random.new(seed)
  var grounds = hilly(edit rng)
  for forbidden in slopes {
    corner = at(rng.below(9), rng.below(9))
    grounds.paint(
      Area.between(corner, at(corner.x + 1, corner.y + rng.below(3))),
      :slope(forbidden),
    )
  }

  expect finished(walked(grounds)).left_out.size == survey(grounds).out_of_reach_count()
}

// Tries every legal walk, and returns all the grass that's cut on those that end at the heap.
fn cut_by_any_walk(grounds: Grounds) -> Set<Square> {
  var seen = Set<(Square, Int, List<Square>)>(), found = Set<Square>()
  var waiting: List<(Square, Int, List<Square>)> = [(grounds.heap, 0, [])]
  while waiting.pop() is some((from, load, cut)) {
    if from == grounds.heap { found.extend(cut) }
    for direction in Direction.all {
      if not grounds.allows(from, direction) { continue }
      to = from.next(direction)
      next = if to == grounds.heap {
        (to, 0, cut)
      } else if grounds.is_grass(to) and not cut.has(to) {
        (to, load + 1, (cut + [to]).sorted_by(square => (square.x, square.y)))
      } else {
        (to, load, cut)
      }

      if next.1 <= grounds.bag_size and seen.add(next) { waiting.push(next) }
    }
  }

  found
}

test "a finish cuts just what some legal walk could" (small: SmallGrounds) {
  grounds =
    SmallGrounds { ..small, columns: min(small.columns, 4), rows: min(small.rows, 3) }.grounds()
  expect finished(walked(grounds)).route.cut == cut_by_any_walk(grounds)
}

test "any walk that has a way back can be finished" (
  small: SmallGrounds,
  walk: List<Direction>,
  measure: Measure,
) {
  var route = walked(small.grounds())
  for direction in walk {
    route.step(direction) catch _ {}
  }

  finish = suggest(route, measure)
  expect (finish is none) == (search.way_to_heap(route) is none)
  if finish is some(found) {
    expect found.left_out.size == survey(route.grounds).out_of_reach_count()
  }
}
