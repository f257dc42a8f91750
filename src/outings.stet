// Reverses a route, an outing at a time. An outing is the steps from leaving the heap to next
// arriving there, whether or not it cuts anything.
import ./route { Route }
import ./square { Direction, opposite }

// The steps that walk each outing backwards. The outings stay in their order, and any steps after
// the last one stay as they are. A slope may forbid the result, even though it allowed `route`.
pub fn reversed_steps(route: Route) -> List<Direction> {
  steps = route.steps()
  var reversed = List<Direction>()
  for position, square in route.trail {
    if square == route.grounds.heap { reversed.append(backwards(steps[reversed.size..position])) }
  }

  reversed + steps[reversed.size..]
}

fn backwards(steps: [Direction]) -> List<Direction> { steps.reversed().map(opposite) }
