// A suggested finish, made ready to be shown and followed.
import ./finish
import ./grounds { Grounds }
import ./lemmas
import ./route { Route }
import ./rules
import ./score { Measure, Score, is_score_of }
import ./square { Direction, Square }
import ./stretches { stretches_of }

// Patches are counted from 0, in the order that they're mown.
pub data Planned { patch: Size, direction: Direction? }

pub data Suggestion {
  // These steps and this score are for the whole route, including what was already walked.
  steps: List<Direction>,
  score: Score,
  patch_count: Size,
  planned: Map<Square, Planned>,
  // How many steps have been taken when each straight stretch ends.
  stretch_ends: List<Size>,
  left_out: List<Square>,
}

// Says whether the suggestion carries on from `walk` and finishes it, with the score that it shows,
// and leaves out just the grass that it says.
pub spec fn Suggestion.finishes(self, grounds: Grounds, walk: [Direction]) -> Bool {
  trail = rules.trail_of(grounds, @steps)
  walk.is_prefix_of(@steps)
    and rules.is_finished(grounds, trail)
    and is_score_of(@score, grounds, trail)
    and every square: Square {
      @left_out.has(square) == (rules.has_grass(grounds, square) and not trail.has(square))
    }
}

pub fn Suggestion.to_finish(route: Route, measure: Measure) -> Suggestion {
  proved require rules.can_get_back(route.grounds, route.trail)
  claim every walk: List<Direction> {
    if rules.trail_of(route.grounds, walk) == route.trail { result.finishes(route.grounds, walk) }
  } by {
    lemmas.same_start(route.grounds, walk, result.steps)
  }

  found = finish.suggest(route, measure) else panic("the mower is stranded")
  var planned = Map<Square, Planned>()
  for position, patch in found.patches {
    for lane in patch.lanes {
      for square in lane.squares() {
        planned[square] = Planned { patch: position, direction: none }
      }
    }
  }

  stretches = stretches_of(found.route)
  for stretch in stretches {
    for square in found.route.trail[stretch.first..=stretch.last] {
      if edit planned.get(square) is some(entry) { entry.direction = stretch.direction }
    }
  }

  Suggestion {
    steps: found.route.steps(),
    score: Score.of(found.route),
    patch_count: found.patches.size,
    planned,
    stretch_ends: stretches.map(stretch => stretch.last),
    left_out: found.left_out,
  }
}

// The steps that come after the first `done`, up to the end of the next stretch.
pub fn Suggestion.next_stretch(self, done: Size) -> [Direction] {
  end = @stretch_ends.first_where(step_count => step_count > done) else @steps.size
  @steps[done..end]
}
