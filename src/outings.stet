// Works out the steps that walk each of a route's outings backwards. An outing is the steps from
// leaving the heap to next arriving there, whether or not it cuts anything.
import ./lemmas
import ./route { Route }
import ./rules
import ./square { Direction, Square, opposite }

// The latest position up to `i` at which the trail is at the heap, or -1.
spec fn departure(heap: Square, trail: [Square], i: Int) -> Int {
  claim if 0 <= i < trail.size {
    -1 <= result <= i
      and (result == -1 or trail[result] == heap)
      and every j in result + 1..=i { trail[j] != heap }
  }

  if not 0 <= i < trail.size { return -1 }
  if trail[i] == heap { i } else { departure(heap, trail, i - 1) }
}

// The earliest position from `i` on at which the trail is at the heap, or the trail's size.
spec fn arrival(heap: Square, trail: [Square], i: Int) -> Int {
  decreases trail.size - i
  claim if 0 <= i < trail.size {
    i <= result <= trail.size
      and (result == trail.size or trail[result] == heap)
      and every j in i..result { trail[j] != heap }
  }

  if not 0 <= i < trail.size { return trail.size }
  if trail[i] == heap { i } else { arrival(heap, trail, i + 1) }
}

// The position that's as far from the end of its outing as `i` is from the start. That's `i` itself
// if it's in no outing.
spec fn mirror(heap: Square, trail: [Square], i: Int) -> Int {
  claim if 0 <= i < trail.size { 0 <= result < trail.size }

  first = departure(heap, trail, i)
  last = arrival(heap, trail, i)
  if first >= 0 and last < trail.size { first + last - i } else { i }
}

// `trail`, with each of its outings walked backwards.
pub spec fn reversed_trail(heap: Square, trail: [Square]) -> [Square] {
  range_list(0, trail.size).map(i => trail.get(mirror(heap, trail, i)) else heap)
}

// Says whether two trails are at the heap at the same moments, and have been over the same squares
// by each of those and by the end. Then each outing cuts the same squares in both.
pub spec fn cut_alike(heap: Square, a: [Square], b: [Square]) -> Bool {
  a.size == b.size and every i in 0..a.size {
    (a[i] == heap) == (b[i] == heap)
      and if a[i] == heap or i == a.size - 1 {
        every square: Square { a[..i + 1].has(square) == b[..i + 1].has(square) }
      }
  }
}

// The steps that walk each outing backwards. The outings stay in their order, and any steps after
// the last one stay as they are. A slope may forbid the result, even though it allowed `route`.
pub fn reversed_steps(route: Route) -> List<Direction> {
  spec heap = route.grounds.heap
  spec wanted = reversed_trail(heap, route.trail)
  claim rules.trail_of(route.grounds, result) == wanted by {
    lemmas.step_by_step(heap, result, wanted)
  }

  steps = route.steps()
  proof lemmas.step_by_step(heap, steps, route.trail)
  var reversed = List<Direction>()
  for position, square in route.trail {
    invariant reversed.size <= position and reversed.size < route.trail.size
    invariant route.trail[reversed.size] == heap
    invariant every i in reversed.size + 1..position { route.trail[i] != heap }
    invariant every i in 0..reversed.size {
      wanted[i + 1] == rules.neighbor(wanted[i], reversed[i])
    }

    if square == route.grounds.heap {
      proof mirrors_outing(heap, route.trail, reversed.size, position)
      reversed.append(backwards(steps[reversed.size..position]))
    }
  }

  prove every i in reversed.size..route.trail.size { wanted[i] == route.trail[i] }
  reversed + steps[reversed.size..]
}

fn backwards(steps: [Direction]) -> List<Direction> { steps.reversed().map(opposite) }

proof fn mirrors_outing(heap: Square, trail: [Square], first: Int, last: Int) {
  require 0 <= first <= last < trail.size, trail[first] == heap, trail[last] == heap
  require every i in first + 1..last { trail[i] != heap }
  claim every i in first..=last { reversed_trail(heap, trail)[i] == trail[first + last - i] }
}

pub proof fn reversing_cuts_alike(heap: Square, trail: [Square]) {
  claim cut_alike(heap, trail, reversed_trail(heap, trail))

  prove every i in 0..trail.size {
    mirror(heap, trail, mirror(heap, trail, i)) == i
      and (reversed_trail(heap, trail)[i] == heap) == (trail[i] == heap)
  }
}

pub proof fn reversing_twice(heap: Square, trail: [Square]) {
  claim reversed_trail(heap, reversed_trail(heap, trail)) == trail

  reversing_cuts_alike(heap, trail)
}
