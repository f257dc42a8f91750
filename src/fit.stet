// Walks some steps over the grounds as they are now, to find whether they fit and how they score.
import ./grounds { Grounds }
import ./lemmas
import ./reach { Reach }
import ./route { Refusal, Route }
import ./rules
import ./score { Score, is_score_of }
import ./square { Direction }
import ./track { Track }
import ./way_back { has_way_back }

// Why a step can't be taken. The rules alone would let the mower walk into a trap.
pub type Stop = refused(Refusal) | no_way_back

pub table explain(stop: Stop) -> Str {
  :refused(:blocked(:edge))  => "it would leave the grounds"
  :refused(:blocked(:bed))   => "it would run into a bed"
  :refused(:blocked(:slope)) => "a slope forbids that direction"
  :refused(:bag_full)        => "the bag is full"
  :no_way_back               => "it would have no way back to the heap"
}

// A route that fits the grounds, and has a way back to the heap.
pub data Walk { route: Route, score: Score, track: Track }

// Redrawing the grounds can spoil a kept route. It stays in the plan, in case they're put back.
pub type Fit = fits(Frozen<Walk>) | stops(Stop)

// Says whether `steps` fit these very grounds, and `walk` is where they go and how they score.
pub spec fn is_walk_of(walk: Walk, grounds: Frozen<Grounds>, steps: [Direction]) -> Bool {
  trail = rules.trail_of(grounds, steps)
  identical(walk.route.grounds, grounds)
    and walk.route.trail == trail
    and rules.fits(grounds, trail)
    and is_score_of(walk.score, grounds, trail)
}

pub spec fn is_fit_of(kept: Fit, grounds: Frozen<Grounds>, steps: [Direction]) -> Bool {
  match kept {
    :fits(walk) => is_walk_of(walk, grounds, steps)
    :stops(_) => not rules.fits(grounds, rules.trail_of(grounds, steps))
  }
}

// Says whether `start` is as much of `steps` as fits the grounds.
pub spec fn is_longest_fit(start: [Direction], grounds: Grounds, steps: [Direction]) -> Bool {
  start.is_prefix_of(steps) and every count in 0..=steps.size {
    rules.fits(grounds, rules.trail_of(grounds, steps[..count])) == (count <= start.size)
  }
}

pub fn fit(grounds: Frozen<Grounds>, reach: Reach, steps: [Direction]) -> Fit {
  claim is_fit_of(result, grounds, steps)

  var route = Route.new(grounds)
  route.follow(steps) catch refusal { return :stops(:refused(refusal)) }
  if not has_way_back(route) { return :stops(:no_way_back) }
  :fits(Frozen.of(Walk { score: Score.of(route), track: Track.of(route, reach), route }))
}

// The longest start of `steps` that fits. If some steps fit, so do fewer, so this can bisect.
pub fn longest_walk(grounds: Frozen<Grounds>, reach: Reach, steps: [Direction]) -> Frozen<Walk> {
  claim result.route.trail.size - 1 <= steps.size
    and is_walk_of(result, grounds, steps[..result.route.trail.size - 1])
    and is_longest_fit(steps[..result.route.trail.size - 1], grounds, steps)

  proof lemmas.fewer_steps_fit(grounds, steps)
  if fit(grounds, reach, steps) is :fits(walk) { return walk }

  var fitting = 0, too_many = steps.size
  while too_many - fitting > 1 {
    // The answer stays between the two.
    invariant 0 <= fitting <= too_many <= steps.size
    invariant fitting == 0 or rules.fits(grounds, rules.trail_of(grounds, steps[..fitting]))
    invariant not rules.fits(grounds, rules.trail_of(grounds, steps[..too_many]))

    middle = (fitting + too_many) / 2
    if fit(grounds, reach, steps[..middle]) is :fits(_) {
      fitting = middle
    } else {
      too_many = middle
    }
  }

  :fits(walk) =
    fit(grounds, reach, steps[..fitting]) else panic("a route with no steps always fits")
  walk
}
