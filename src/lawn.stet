// A plan, with everything that follows from it: what can be reached, where the mower is, and how
// the kept routes score on the grounds as they are now.
import ./fit { Fit, Stop, Walk, fit, is_fit_of, is_longest_fit, is_walk_of, longest_walk }
import ./lemmas
import ./numbered_map
import ./plan { Plan, Steps }
import ./reach { Reach, survey }
import ./route { is_true_of }
import ./rules
import ./score { Score, beats, find_best, is_score_of }
import ./square { Direction }
import ./way_back { has_way_back }

pub type Lawn {
  pub readonly plan: Plan,
  pub readonly reach: Frozen<Reach>,
  pub readonly walk: Frozen<Walk>,
  // One for each of the plan's kept routes.
  pub readonly kept: List<Fit>,
}
  // Nothing is left over from an earlier plan.
  claim identical(@reach.value, survey(@plan.grounds))
  claim is_walk_of(@walk, @plan.grounds, @plan.walk)
  claim @kept.size == @plan.kept.size
    and every i, kept in @kept { is_fit_of(kept, @plan.grounds, @plan.kept[i]) }

// Says whether `taken` is all of `wanted`, but for the part of its walk that doesn't fit.
pub spec fn keeps_all_of(taken: Plan, wanted: Plan) -> Bool {
  taken.grounds == wanted.grounds
    and taken.kept == wanted.kept
    and taken.best_by == wanted.best_by
    and taken.paper == wanted.paper
    and is_longest_fit(taken.walk, taken.grounds, wanted.walk)
    and (taken.walk == wanted.walk
      or not rules.fits(taken.grounds, rules.trail_of(taken.grounds, wanted.walk)))
}

// If the plan's walk doesn't fit its grounds, it's cut back to the part that does.
pub fn Lawn.new(take plan: Plan) -> Lawn {
  claim keeps_all_of(result.plan, old plan)

  reach = Frozen.of(survey(plan.grounds))
  walk = longest_walk(plan.grounds, reach, plan.walk)
  plan.walk = Frozen.of(walk.route.steps())
  kept = plan.kept.map(steps => fit(plan.grounds, reach, steps))
  Lawn { plan, reach, walk, kept }
}

// The same as `Lawn.new`, but it doesn't work out again what hasn't changed.
pub fn Lawn.change_to(edit self, take plan: Plan) {
  claim keeps_all_of(@plan, old plan)
  claim if (old plan).grounds == old @plan.grounds { identical(@plan.grounds, old @plan.grounds) }

  if plan.grounds != @plan.grounds {
    self = Lawn.new(plan)
    return
  }

  // These are equal, and the routes that are already worked out hold this copy.
  plan.grounds = @plan.grounds
  proof lemmas.fewer_steps_fit(plan.grounds, plan.walk)
  if plan.walk != @plan.walk {
    @walk = longest_walk(plan.grounds, @reach, plan.walk)
    plan.walk = Frozen.of(@walk.route.steps())
  }

  @kept = plan.kept.map(steps => {
    if @plan.kept.find(steps) is some(known) {
      @kept[known]
    } else {
      fit(plan.grounds, @reach, steps)
    }
  })

  @plan = plan
}

// Changes one kept route, for a caller that has already found how the new one fits.
pub fn Lawn.replace_kept(edit self, position: Size, take steps: Steps, take kept: Fit) {
  proved require position < @kept.size and is_fit_of(kept, @plan.grounds, steps)

  @plan.kept[position] = steps
  @kept[position] = kept
}

pub fn Lawn.stop_for(self, direction: Direction) -> Stop? {
  // A step is stopped just if it would break a rule or strand the mower, and the reason is true.
  spec trail = rules.trail_of(@plan.grounds, @plan.walk)
  spec further = rules.trail_of(@plan.grounds, @plan.walk.value + [direction])
  claim (result is none) == rules.fits(@plan.grounds, further)
  claim (result == :no_way_back)
    == (rules.is_legal(@plan.grounds, further) and not rules.can_get_back(@plan.grounds, further))
  claim if result is some(:refused(refusal)) {
    is_true_of(refusal, @plan.grounds, trail, direction)
  }

  var trial = copy @walk.route
  trial.step(direction) catch refusal { return :refused(refusal) }
  if has_way_back(trial) { none } else { :no_way_back }
}

// ## The best route

spec fn none_fits(plan: Plan) -> Bool {
  every steps in plan.kept {
    not rules.fits(plan.grounds, rules.trail_of(plan.grounds, steps))
  }
}

// Says whether this kept route is the best that fits. It goes by the plan alone, and so by the
// grounds as they're drawn now.
spec fn is_best(plan: Plan, position: Int) -> Bool {
  steps = plan.kept.get(position) else return false
  trail = rules.trail_of(plan.grounds, steps)
  rules.fits(plan.grounds, trail) and any best: Score {
    is_score_of(best, plan.grounds, trail) and every i, rival_steps in plan.kept {
      rival = rules.trail_of(plan.grounds, rival_steps)
      if rules.fits(plan.grounds, rival) {
        any other: Score {
          is_score_of(other, plan.grounds, rival)
            and not beats(other, best, plan.best_by)
            and (i >= position or beats(best, other, plan.best_by))
        }
      }
    }
  }
}

pub fn Lawn.best(self) -> Size? {
  claim if result is some(position) { is_best(@plan, position) } else { none_fits(@plan) }

  scores: List<Score?> = @kept.map(kept => if kept is :fits(walk) { walk.score } else { none })
  find_best(scores, @plan.best_by)
}

const no_route_text = "There's no kept route that fits the grounds.\n"

// What the numbered map's file should hold. With no route it says so, since an old map may be
// unsafe.
pub fn Lawn.numbered_map(self) -> Text {
  claim if @best() is some(best) {
    is_best(@plan, best)
      and @kept[best] is :fits(walk)
      and is_walk_of(walk, @plan.grounds, @plan.kept[best])
      and result == numbered_map.text(
        route_name(best),
        @plan.best_by,
        walk.route,
        survey(@plan.grounds),
        @plan.paper,
      )
  } else {
    none_fits(@plan) and result == no_route_text
  }

  best = @best() else return no_route_text
  :fits(walk) = @kept[best] else panic("only a route that fits can be the best")
  numbered_map.text(route_name(best), @plan.best_by, walk.route, @reach, @plan.paper)
}

pub fn route_name(position: Size) -> Text { "Route {position + 1}" }
