// Facts about the rules that several proofs use.
import ./grounds { Grounds }
import ./rules { continued, fits, is_legal, neighbor, trail_of }
import ./square { Direction, Square }

pub proof fn fewer_steps(trail: [Square], steps: [Direction], count: Int) {
  require 0 <= count <= steps.size
  claim continued(trail, steps[..count]).is_prefix_of(continued(trail, steps))
}

pub proof fn start_is_legal(grounds: Grounds, start: [Square], trail: [Square]) {
  claim if start.size > 0 and start.is_prefix_of(trail) and is_legal(grounds, trail) {
    is_legal(grounds, start)
  }
}

// A trail comes from some steps just if each square follows from the one before.
pub proof fn step_by_step(start: Square, steps: [Direction], trail: [Square]) {
  claim (continued([start], steps) == trail)
    == (trail.size == steps.size + 1
      and trail[0] == start
      and every i in 0..steps.size { trail[i + 1] == neighbor(trail[i], steps[i]) })

  if steps.size > 0 and trail.size > 0 {
    step_by_step(start, steps[..steps.size - 1], trail[..trail.size - 1])
  }
}

// If some steps fit, so do fewer, since the rest of them lead on to a way back.
pub proof fn fewer_steps_fit(grounds: Grounds, steps: [Direction]) {
  claim every count in 0..=steps.size {
    every fewer in 0..=count {
      if fits(grounds, trail_of(grounds, steps[..count])) {
        fits(grounds, trail_of(grounds, steps[..fewer]))
      }
    }
  } by {
    // The shorter trail is a start of the longer, and a legal trail's starts are legal.
    fewer_steps([grounds.heap], steps[..count], fewer)
    start_is_legal(grounds, trail_of(grounds, steps[..fewer]), trail_of(grounds, steps[..count]))
  }
}

// If one trail starts with another, so do their steps.
pub proof fn same_start(grounds: Grounds, start: [Direction], steps: [Direction]) {
  claim if trail_of(grounds, start).is_prefix_of(trail_of(grounds, steps)) {
    start.is_prefix_of(steps)
  }

  step_by_step(grounds.heap, start, trail_of(grounds, start))
  step_by_step(grounds.heap, steps, trail_of(grounds, steps))
}
