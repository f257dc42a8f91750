import random
import ./reach { survey }
import ./square { Area }
import ./test_helpers/lawns { Attempt, at, drawn, hilly, walked, wander }

const plain = Score { uncut: 0, ends_at_heap: true, seconds: 100, turns: 10, repeats: 10, trips: 2 }

test "a score counts steps, slow turns and trips" {
  score = Score.of(walked(drawn(["H..", "..."]), "EESNWW"))
  expect score == Score {
    uncut: 2,
    ends_at_heap: true,
    seconds: 6 + 4 * 3 + 45,
    turns: 4,
    repeats: 2,
    trips: 1,
  }
}

test "each measure picks its own best" {
  scores: List<Score?> = [
    Score { ..plain, trips: 1 },
    Score { ..plain, repeats: 9 },
    Score { ..plain, turns: 9 },
    Score { ..plain, seconds: 99 },
  ]
  expect find_best(scores, :trips) == 0 and find_best(scores, :repeats) == 1
  expect find_best(scores, :turns) == 2 and find_best(scores, :time) == 3
}

test "a route can't win by leaving grass, or by stopping short of the heap" {
  lazy = Score { ..plain, seconds: 1, turns: 0, repeats: 0, trips: 0 }
  scores: List<Score?> = [Score { ..lazy, uncut: 1 }, Score { ..lazy, ends_at_heap: false }, plain]
  expect find_best(scores, each(Measure.all)) == 2
}

test "a tie goes to the quicker route, and then to the earlier" {
  expect find_best([none, Score { ..plain, seconds: 101 }, plain, plain], :turns) == 2
  expect find_best([none], :time) is none and find_best([], :time) is none
}

test "routes that stop short of the heap are compared in the same way" {
  short = Score { ..plain, ends_at_heap: false }
  fewer_turns = Score { ..short, turns: 9, seconds: 200 }
  expect find_best([short, fewer_turns, fewer_turns], :turns) == 1
  expect find_best([fewer_turns, short, short], :trips) == 1
}

expect clock_time(0) == "0:00" and clock_time(3725) == "62:05"

fn strips(route: Route) -> Size { strips_left_behind(route, survey(route.grounds)) }

test "a row that's skipped is one strip left behind" {
  grounds = drawn(["H...", "....", "....", "....", "...."])
  expect strips(walked(grounds, "EEE")) == 0
  route = walked(grounds, "EEESSWW")
  expect strips(route) == 1
  expect is_left_behind(route, survey(grounds), at(1, 1))
    and not is_left_behind(route, survey(grounds), at(1, 3))
}

test "strips against the edge and against a bed are counted separately" {
  expect strips(walked(drawn([" ...", "H...", " ...", " ###"]), "EEE")) == 2
}

test "grass that's out of reach isn't left behind" {
  expect strips(walked(drawn(["H.", " -"]), "EW")) == 0
}

test "a strip beside a bank that's out of reach is left behind" {
  expect strips(walked(drawn(["H...", " ...", " ---"]), "EEE")) == 1
}

test "grass that's out of reach leaves just the strips that a bed in its place would" (seed: u64) {
  var rng = random.new(seed)
  grounds = hilly(edit rng)
  reach = survey(grounds)
  var with_beds = copy grounds
  for square, _ in grounds.squares {
    if reach.reason(square) is not none { with_beds.paint(Area.between(square, square), :bed) }
  }

  var among_beds = walked(with_beds)
  for Attempt { direction, after: route, is_safe, .. } in wander(edit rng, walked(grounds), 100).1 {
    if not is_safe { continue }
    among_beds.step(direction)
    expect strips_left_behind(route, reach) == strips_left_behind(among_beds, reach)
    expect grounds.squares.all((square, _) => {
      is_left_behind(route, reach, square) == is_left_behind(among_beds, reach, square)
    })
  }
}
