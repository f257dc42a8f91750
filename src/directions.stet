// Tells a route in words, a stretch at a time.
import ./route { Route }
import ./rules
import ./square { Direction, Square }
import ./stretches { Stretch }

// Some steps in one direction.
data Leg { direction: Direction, count: Size }

// `cut` has the number of a stretch, and the square where that starts.
type Purpose = cut(Int, Square) | empty_bag | stop

// One line of the directions: go somewhere, and then perhaps cut on from there.
data Instruction { purpose: Purpose, going: List<Leg>, cutting: List<Leg> = [] }

spec fn steps_in(legs: [Leg]) -> [Direction] {
  legs.flat_map(leg => range_list(0, leg.count).map(_ => leg.direction))
}

// The steps that a helper takes who does as she's told.
spec fn obeyed(instructions: [Instruction]) -> [Direction] {
  instructions.flat_map(each => steps_in(each.going) + steps_in(each.cutting))
}

fn instructions_for(route: Route, stretches: [Stretch]) -> List<Instruction> {
  claim rules.trail_of(route.grounds, obeyed(result)) == route.trail

  steps = route.steps()
  var instructions = List<Instruction>(), done: Size = 0
  for index, stretch in stretches {
    invariant done <= steps.size and obeyed(instructions) == steps[..done]

    if heap_visit(route, done, stretch.first) is some(visit) {
      instructions.push(Instruction { purpose: :empty_bag, going: legs_of(steps[done..visit]) })
      done = visit
    }

    instructions.push(Instruction {
      purpose: :cut(index + 1, route.trail[stretch.first]),
      going: legs_of(steps[done..stretch.first]),
      cutting: legs_of(steps[stretch.first..stretch.last]),
    })

    done = stretch.last
  }

  if heap_visit(route, done, steps.size) is some(visit) {
    instructions.push(Instruction { purpose: :empty_bag, going: legs_of(steps[done..visit]) })
    done = visit
  }

  if done < steps.size {
    instructions.push(Instruction { purpose: :stop, going: legs_of(steps[done..]) })
  }

  instructions
}

fn legs_of(steps: [Direction]) -> List<Leg> {
  claim steps_in(result) == steps

  var legs = List<Leg>()
  for done, direction in steps {
    invariant steps_in(legs) == steps[..done]

    if edit legs.last() is some(leg) and leg.direction == direction {
      leg.count += 1
    } else {
      legs.push(Leg { direction, count: 1 })
    }
  }

  legs
}

// The first time at the heap between a stretch that ends at `from`, and `to`.
fn heap_visit(route: Route, from: Size, to: Size) -> Size? {
  if from == 0 { return none }  // Nothing has been cut yet.
  from + try route.trail[from..=to].find(route.grounds.heap)
}

pub fn direction_lines(route: Route, stretches: [Stretch]) -> List<Text> {
  bounds = route.grounds.bounds()
  width = "{stretches.size}".size
  indent = " ".repeat(width + 2)
  var lines = instructions_for(route, stretches).map(instruction => {
    go = "Go {in_words(instruction.going)}"
    cutting = if instruction.cutting.is_empty() {
      "that square"
    } else {
      in_words(instruction.cutting)
    }

    match instruction.purpose {
      :cut(number, start) =>
        "{"{number}".pad_start(width)}. {go} to {bounds.name_of(start)}, and cut {cutting}."
      :empty_bag => "{indent}{go} to the heap, and empty the bag."
      :stop => "{indent}{go} to {bounds.name_of(route.at)}."
    }
  })

  lines.push("{indent}That's the end of the route.")
  lines
}

// Such as "east 3, south 1".
fn in_words(legs: [Leg]) -> Text {
  legs.map(leg => "{leg.direction.name} {leg.count}").join(", ")
}
