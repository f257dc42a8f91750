// A walk with the mower, from the heap. Every route, whether it's walked by hand, suggested or read
// from a file, is made by `Route.step`, so the claims here cover them all.
import ./grounds { Grounds, Obstacle }
import ./lemmas
import ./rules
import ./square { Direction, Square, quarter_turns }

pub type Refusal = blocked(Obstacle) | bag_full

// Says whether `refusal` is a true reason not to go on from `trail` in this direction.
pub spec fn is_true_of(
  refusal: Refusal,
  grounds: Grounds,
  trail: [Square],
  direction: Direction,
) -> Bool {
  from = trail.last() else return false
  to = rules.neighbor(from, direction)
  match refusal {
    :blocked(:edge) => not grounds.squares.has(to)
    :blocked(:bed) => grounds.squares.get(to) == :bed
    :blocked(:slope) =>
      rules.forbids(grounds, from, from, to) or rules.forbids(grounds, to, from, to)
    :bag_full => rules.clippings(grounds, trail + [to]) > grounds.bag_size
  }
}

pub type Route {
  pub readonly grounds: Frozen<Grounds>,
  pub readonly trail: List<Square>,
  // The last square of the trail, where the mower is.
  pub readonly at: Square,
  pub readonly heading: Direction? = none,
  // The grass that's been cut.
  pub readonly cut: Set<Square> = Set(),
  // How many squares' clippings are in the bag.
  pub readonly load: Size = 0,
  // In quarter turns.
  pub readonly turns: Size = 0,
  // Steps onto grass that was already cut.
  pub readonly repeats: Size = 0,
  // Arrivals at the heap with something in the bag.
  pub readonly trips: Size = 0,
}
  claim @trail.last() == @at
  claim rules.is_legal(@grounds, @trail)
  claim @load == rules.clippings(@grounds, @trail)
  claim every square: Square {
    @cut.has(square) == (@trail.has(square) and rules.has_grass(@grounds, square))
  }

  // What routes are compared by is what happened on the trail.
  claim @turns == rules.turns(@trail)
  claim @repeats == rules.repeats(@grounds, @trail)
  claim @trips == rules.trips(@grounds, @trail)
  claim @cut.size == rules.uncut(@grounds, []) - rules.uncut(@grounds, @trail)
  claim if @heading is some(heading) {
    @trail.size > 1 and rules.neighbor(@trail[@trail.size - 2], heading) == @at
  } else {
    @trail.size == 1
  }

  // The harm that must never happen: a bag that spills, and a mower on a bed or across a slope.
  claim @load <= @grounds.bag_size and @load <= @cut.size
  claim every square in @trail {
    @grounds.squares.has(square) and @grounds.squares[square] != :bed
  }
  claim every i in 1..@trail.size {
    not rules.forbids(@grounds, @trail[i - 1], @trail[i - 1], @trail[i])
      and not rules.forbids(@grounds, @trail[i], @trail[i - 1], @trail[i])
  }

  // The counts can't flatter a route: every pass over grass is counted, and so is every bagful.
  claim @cut.size + @repeats == @trail.count(square => rules.has_grass(@grounds, square))
  claim @cut.size <= @trips * @grounds.bag_size + @load

pub fn Route.new(take grounds: Frozen<Grounds>) -> Route {
  heap = grounds.heap
  Route { grounds, trail: [heap], at: heap }
}

pub fn Route.is_uncut(self, square: Square) -> Bool {
  @grounds.is_grass(square) and not @cut.has(square)
}

pub fn Route.is_at_heap(self) -> Bool { @at == @grounds.heap }

// How many more squares can be cut before the bag has to be emptied.
pub fn Route.room(self) -> Int { @grounds.bag_size - @load }

pub fn Route.step_count(self) -> Size { @trail.size - 1 }

fn Route.refusal(self, direction: Direction) -> Refusal? {
  if @grounds.obstacle(@at, direction) is some(obstacle) { return :blocked(obstacle) }
  if @is_uncut(@at.next(direction)) and @room() == 0 { :bag_full } else { none }
}

// The blade is always turning, so a step onto uncut grass cuts it.
pub fn Route.step(edit self, direction: Direction) fails Refusal {
  // A step is refused only if the rules forbid it, and then nothing changes.
  claim succeeds == rules.is_legal(@grounds, old @trail + [rules.neighbor(old @at, direction)])
  claim if succeeds { @trail == old @trail + [rules.neighbor(old @at, direction)] }
  claim if fails { identical(self, old self) }
  claim identical(@grounds, old @grounds)

  if @refusal(direction) is some(refusal) { fail refusal }

  square = @at.next(direction)
  if square == @grounds.heap {
    if @load > 0 { @trips += 1 }
    @load = 0
  } else if @grounds.is_grass(square) {
    if @cut.add(square) { @load += 1 } else { @repeats += 1 }
  }

  @turns += quarter_turns(@heading, direction)
  @heading = direction
  @at = square
  @trail.push(square)
}

// Takes the steps in order, as far as the first that's refused.
pub fn Route.follow(edit self, steps: [Direction]) fails Refusal {
  claim succeeds == rules.is_legal(@grounds, rules.continued(old @trail, steps))
  claim if succeeds { @trail == rules.continued(old @trail, steps) }
  claim identical(@grounds, old @grounds)

  for done, direction in steps {
    invariant @trail == rules.continued(old @trail, steps[..done])

    proof lemmas.fewer_steps(old @trail, steps, done + 1)
    proof lemmas.start_is_legal(
      @grounds,
      rules.continued(old @trail, steps[..done + 1]),
      rules.continued(old @trail, steps),
    )
    @step(direction)
  }
}

pub fn Route.steps(self) -> List<Direction> {
  // They retrace this route, and no other steps do.
  claim rules.trail_of(@grounds, result) == @trail by {
    lemmas.step_by_step(@grounds.heap, result, @trail)
  }

  claim every steps: List<Direction> {
    if rules.trail_of(@grounds, steps) == @trail { steps == result }
  } by {
    lemmas.step_by_step(@grounds.heap, steps, @trail)
  }

  proof lemmas.start_is_legal(@grounds, @trail[..1], @trail)
  List.filled_by(@step_count(), i => {
    @trail[i].direction_to(@trail[i + 1]) else panic("a trail has no gaps")
  })
}
