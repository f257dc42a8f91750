// A plan, with everything that follows from it: what can be reached, where the mower is, and how
// the kept routes score on the grounds as they are now.
import ./grounds { Grounds }
import ./numbered_map
import ./plan { Plan }
import ./reach { Reach, survey }
import ./route { Refusal, Route, is_true_of }
import ./rules
import ./score { Score, find_best }
import ./square { Direction }
import ./track { Track }
import ./way_back { has_way_back }

// Why a step can't be taken. The rules alone would let the mower walk into a trap.
pub type Stop = refused(Refusal) | no_way_back

pub table explain(stop: Stop) -> Str {
  :refused(:blocked(:edge))  => "it would leave the grounds"
  :refused(:blocked(:bed))   => "it would run into a bed"
  :refused(:blocked(:slope)) => "a slope forbids that direction"
  :refused(:bag_full)        => "the bag is full"
  :no_way_back               => "it would have no way back to the heap"
}

// A route that fits the grounds, and has a way back to the heap.
pub data Walk { route: Route, score: Score, track: Track }

// Redrawing the grounds can spoil a kept route. It stays in the plan, in case they're put back.
pub type Fit = fits(Frozen<Walk>) | stops(Stop)

pub type Lawn {
  pub readonly plan: Plan,
  pub readonly reach: Frozen<Reach>,
  pub readonly walk: Frozen<Walk>,
  // One for each of the plan's kept routes.
  pub readonly kept: List<Fit>,
}

// If the plan's walk doesn't fit its grounds, it's cut back to the part that does.
pub fn Lawn.new(take plan: Plan) -> Lawn {
  reach = Frozen.of(survey(plan.grounds))
  walk = longest_walk(plan.grounds, reach, plan.walk)
  plan.walk = Frozen.of(walk.route.steps())
  kept = plan.kept.map(steps => fit(plan.grounds, reach, steps))
  Lawn { plan, reach, walk, kept }
}

// The same as `Lawn.new`, but it doesn't work out again what hasn't changed.
pub fn Lawn.change_to(edit self, take plan: Plan) {
  if plan.grounds != @plan.grounds {
    self = Lawn.new(plan)
    return
  }

  if plan.walk != @plan.walk {
    @walk = longest_walk(plan.grounds, @reach, plan.walk)
    plan.walk = Frozen.of(@walk.route.steps())
  }

  @kept = plan.kept.map(steps => {
    if @plan.kept.find(steps) is some(known) {
      @kept[known]
    } else {
      fit(plan.grounds, @reach, steps)
    }
  })

  @plan = plan
}

pub fn Lawn.stop_for(self, direction: Direction) -> Stop? {
  // A step is stopped just if it would break a rule or strand the mower, and the reason is true.
  spec route = @walk.route
  spec further = route.trail + [rules.neighbor(route.at, direction)]
  claim (result is none) == rules.fits(route.grounds, further)
  claim (result == :no_way_back)
    == (rules.is_legal(route.grounds, further) and not rules.can_get_back(route.grounds, further))
  claim if result is some(:refused(refusal)) {
    is_true_of(refusal, route.grounds, route.trail, direction)
  }

  var trial = copy @walk.route
  trial.step(direction) catch refusal { return :refused(refusal) }
  if has_way_back(trial) { none } else { :no_way_back }
}

pub fn Lawn.best(self) -> Size? {
  scores: List<Score?> = @kept.map(kept => if kept is :fits(walk) { walk.score } else { none })
  find_best(scores, @plan.best_by)
}

// What the numbered map's file should hold. With no route it says so, since an old map may be
// unsafe.
pub fn Lawn.numbered_map(self) -> Text {
  best = @best() else return "There's no kept route that fits the grounds.\n"
  :fits(walk) = @kept[best] else panic("only a route that fits can be the best")
  numbered_map.page(
    "{route_name(best)}, chosen for the {@plan.best_by.superlative}",
    walk.route,
    @reach,
  )
}

pub fn route_name(position: Size) -> Text { "Route {position + 1}" }

fn fit(grounds: Frozen<Grounds>, reach: Reach, steps: [Direction]) -> Fit {
  var route = Route.new(grounds)
  route.follow(steps) catch refusal { return :stops(:refused(refusal)) }
  if not has_way_back(route) { return :stops(:no_way_back) }
  :fits(Frozen.of(Walk { score: Score.of(route), track: Track.of(route, reach), route }))
}

// The longest start of `steps` that fits. If some steps fit, so do fewer, so this can bisect.
fn longest_walk(grounds: Frozen<Grounds>, reach: Reach, steps: [Direction]) -> Frozen<Walk> {
  if fit(grounds, reach, steps) is :fits(walk) { return walk }

  var fitting = 0, too_many = steps.size
  while too_many - fitting > 1 {
    middle = (fitting + too_many) / 2
    if fit(grounds, reach, steps[..middle]) is :fits(_) {
      fitting = middle
    } else {
      too_many = middle
    }
  }

  :fits(walk) =
    fit(grounds, reach, steps[..fitting]) else panic("a route with no steps always fits")
  walk
}
