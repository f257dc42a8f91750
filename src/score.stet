// How routes are measured and compared.
import ./grounds { Grounds }
import ./reach { Reach }
import ./route { Route }
import ./rules
import ./square { Direction, Square, opposite }

// Rough times for a walk-behind mower. They're only used to weigh one route against another.
pub const step_seconds = 1
pub const turn_seconds = 3
pub const trip_seconds = 45

pub table Measure | title: Str | superlative: Str {
  time            | "Time"     | "shortest time"
  turns           | "Turns"    | "fewest turns"
  repeats         | "Repeated" | "least repeated ground"
  trips           | "Trips"    | "fewest trips"
}

pub data Score {
  uncut: Int,
  ends_at_heap: Bool,
  seconds: Int,
  turns: Int,
  repeats: Int,
  trips: Int,
}

// Says whether `score` is what `trail` deserves. The weights are the ones in the README.
pub spec fn is_score_of(score: Score, grounds: Grounds, trail: [Square]) -> Bool {
  score.uncut == rules.uncut(grounds, trail)
    and score.ends_at_heap == (trail.last() == grounds.heap)
    and score.turns == rules.turns(trail)
    and score.repeats == rules.repeats(grounds, trail)
    and score.trips == rules.trips(grounds, trail)
    and score.seconds == trail.size - 1 + 3 * score.turns + 45 * score.trips
}

pub fn Score.of(route: Route) -> Score {
  claim is_score_of(result, route.grounds, route.trail)

  Score {
    uncut: route.grounds.grass_count() - route.cut.size,
    ends_at_heap: route.is_at_heap(),
    seconds: seconds_for(route),
    turns: route.turns,
    repeats: route.repeats,
    trips: route.trips,
  }
}

pub fn seconds_for(route: Route) -> Int {
  route.step_count() * step_seconds + route.turns * turn_seconds + route.trips * trip_seconds
}

pub fn Score.by(self, measure: Measure) -> Int {
  match measure {
    :time => @seconds
    :turns => @turns
    :repeats => @repeats
    :trips => @trips
  }
}

// Lower is better. Doing less of the job would win on every measure, so that's compared first.
pub fn Score.rank(self, measure: Measure) -> (Int, Bool, Int, Int) {
  (@uncut, not @ends_at_heap, @by(measure), @seconds)
}

// The order of routes, as README.md gives it. It doesn't call `rank` or `by`, which it judges.
pub spec fn beats(a: Score, b: Score, measure: Measure) -> Bool {
  if a.uncut != b.uncut { return a.uncut < b.uncut }
  if a.ends_at_heap != b.ends_at_heap { return a.ends_at_heap }
  if measure is :turns and a.turns != b.turns { return a.turns < b.turns }
  if measure is :repeats and a.repeats != b.repeats { return a.repeats < b.repeats }
  if measure is :trips and a.trips != b.trips { return a.trips < b.trips }
  a.seconds < b.seconds
}

// Returns the position of the best score, or the earliest if there's a tie. A route that doesn't
// fit the grounds has no score.
pub fn find_best(scores: [Score?], measure: Measure) -> Size? {
  claim (result is none) == every score in scores { score is none }

  // It beats every score before it, and no score beats it.
  claim if result is some(position) {
    position < scores.size and scores[position] is some(best) and every i, score in scores {
      if score is some(other) {
        not beats(other, best, measure) and (i >= position or beats(best, other, measure))
      }
    }
  }

  // No route wins by doing less of the job.
  claim if result is some(position) {
    position < scores.size and scores[position] is some(best) and every score in scores {
      if score is some(other) {
        best.uncut <= other.uncut
          and if best.uncut == other.uncut and other.ends_at_heap {
            best.ends_at_heap and best.by(measure) <= other.by(measure)
          }
      }
    }
  }

  position =
    try scores.find_min_by(score => (score is none, score?.rank(measure) else (0, false, 0, 0)))
  if scores[position] is none { none } else { position }
}

// Such as "12:05", in minutes and seconds.
pub fn clock_time(seconds: Int) -> Text { "{seconds / 60}:{(seconds % 60).zero_pad(2)}" }

// A square is left behind if the mower has been beside it, and there's nothing to cut on its other
// side, so that it will take a pass of its own. The square in front of the mower hasn't been passed
// yet.
pub fn is_left_behind(route: Route, reach: Reach, square: Square) -> Bool {
  if route.heading is some(heading) and square == route.at.next(heading) { return false }
  is_to_cut(route, reach, square) and Direction.all.any(side => {
    route.cut.has(square.next(side)) and not is_to_cut(route, reach, square.next(opposite(side)))
  })
}

fn is_to_cut(route: Route, reach: Reach, square: Square) -> Bool {
  route.is_uncut(square) and reach.has(square)
}

// Squares that are left behind make one strip if they touch.
pub fn strips_left_behind(route: Route, reach: Reach) -> Size {
  var squares = Set<Square>(), strips: Size = 0
  for square, _ in route.grounds.squares {
    if is_left_behind(route, reach, square) { squares.add(square) }
  }

  while not squares.is_empty() {
    strips += 1
    var waiting: List<Square> = [squares.key_at(0)]
    while waiting.pop() is some(square) {
      if not squares.swap_remove(square) { continue }
      for direction in Direction.all { waiting.push(square.next(direction)) }
    }
  }

  strips
}
