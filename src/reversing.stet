// Reverses one of a lawn's kept routes, or says why it can't. ./outings works out the new steps.
import ./fit { Stop, fit }
import ./lawn { Lawn }
import ./lemmas
import ./outings { cut_alike, reversed_steps, reversed_trail }
import ./plan { Plan }
import ./rules

// Why a kept route can't be reversed. The positions are those of other kept routes.
pub type Irreversible =
  | does_not_fit
  | no_difference
  | already_kept(Size)
  | would_not_fit(Stop)
  | kept_twice(Size)

// Says whether this kept route and its reverse both fit, and it's the only one that's either.
pub spec fn can_reverse(plan: Plan, position: Int) -> Bool {
  steps = plan.kept.get(position) else return false
  trail = rules.trail_of(plan.grounds, steps)
  reversed = reversed_trail(plan.grounds.heap, trail)
  rules.fits(plan.grounds, trail)
    and rules.fits(plan.grounds, reversed)
    and every i, other in plan.kept {
      rules.trail_of(plan.grounds, other) != reversed and (i == position or other != steps)
    }
}

// Says whether `after` is `before` with this kept route reversed, and no other change.
pub spec fn has_reversed(after: Plan, before: Plan, position: Int) -> Bool {
  0 <= position < before.kept.size
    and after.kept.size == before.kept.size
    and identical(after, Plan { ..before, kept: after.kept })
    and (every i, steps in before.kept { i == position or after.kept[i] == steps })
    and rules.trail_of(before.grounds, after.kept[position])
      == reversed_trail(before.grounds.heap, rules.trail_of(before.grounds, before.kept[position]))
}

// Puts a kept route's reverse in its place.
pub fn reverse_kept(edit lawn: Lawn, position: Size) fails Irreversible {
  require position < lawn.kept.size
  claim succeeds == can_reverse((old lawn).plan, position)
  claim if succeeds {
    has_reversed(lawn.plan, (old lawn).plan, position)
  } else {
    identical(lawn, old lawn)
  }

  // The harm that must never happen: a route that's spoiled, or grass that moves to another load.
  claim {
    before = rules.trail_of(lawn.plan.grounds, (old lawn).plan.kept[position])
    after = rules.trail_of(lawn.plan.grounds, lawn.plan.kept[position])
    rules.fits(lawn.plan.grounds, after) == rules.fits(lawn.plan.grounds, before)
      and cut_alike(lawn.plan.grounds.heap, before, after)
  }

  steps = lawn.plan.kept[position]
  proof outings.reversing_cuts_alike(
    lawn.plan.grounds.heap,
    rules.trail_of(lawn.plan.grounds, steps),
  )
  :fits(walk) = lawn.kept[position] else fail Irreversible.does_not_fit
  reversed = Frozen.of(reversed_steps(walk.route))
  prove every other in lawn.plan.kept {
    if rules.trail_of(lawn.plan.grounds, other) == rules.trail_of(lawn.plan.grounds, reversed) {
      other == reversed
    }
  } by {
    lemmas.same_start(lawn.plan.grounds, other, reversed)
  }

  if reversed == steps { fail Irreversible.no_difference }
  if lawn.plan.kept.find(reversed) is some(other) { fail Irreversible.already_kept(other) }

  // A slope may allow a step and forbid the step back.
  kept = fit(lawn.plan.grounds, lawn.reach, reversed)
  if kept is :stops(stop) { fail Irreversible.would_not_fit(stop) }

  // Only an edited lawn.json has a route twice. The twin would stop her from reversing it back.
  for other, twin in lawn.plan.kept {
    if other != position and twin == steps { fail Irreversible.kept_twice(other) }
  }

  lawn.replace_kept(position, reversed, kept)
}

// Nothing calls this. It's here for its claim, that reversing twice leaves the plan as it was.
pub fn reverses_back(take lawn: Lawn, position: Size) -> Bool {
  require position < lawn.kept.size
  claim result

  before = lawn.plan
  spec trail = rules.trail_of(before.grounds, before.kept[position])
  proof outings.reversing_twice(before.grounds.heap, trail)
  prove every other in before.kept {
    if rules.trail_of(before.grounds, other) == trail { other == before.kept[position] }
  } by {
    lemmas.same_start(before.grounds, other, before.kept[position])
  }

  reverse_kept(edit lawn, position) catch _ {}
  reverse_kept(edit lawn, position) catch _ {}
  proof lemmas.same_start(before.grounds, lawn.plan.kept[position], before.kept[position])
  lawn.plan == before
}
