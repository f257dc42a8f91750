// Tells a route in words, a load and a stretch at a time.
import ./loads { Load, are_all_of }
import ./route { Route }
import ./rules
import ./square { Area, Direction, Square }
import ./stretches { Stretch }

// Some steps in one direction.
data Leg { direction: Direction, count: Size }

// `cut` has the number of a stretch, and the square where that starts.
type Purpose = cut(Int, Square) | empty_bag | stop

// One line of the directions: go somewhere, and then perhaps cut on from there.
pub type Instruction { purpose: Purpose, going: List<Leg>, cutting: List<Leg> = [] }

spec fn steps_in(legs: [Leg]) -> [Direction] {
  legs.flat_map(leg => range_list(0, leg.count).map(_ => leg.direction))
}

// The steps that a helper takes who does as she's told.
spec fn obeyed(instructions: [Instruction]) -> [Direction] {
  instructions.flat_map(each => steps_in(each.going) + steps_in(each.cutting))
}

// Returns a list for each load.
pub fn instructions_for(
  route: Route,
  loads: [Load],
  stretches: [Stretch],
) -> List<List<Instruction>> {
  proved require are_all_of(loads, route)
  claim rules.trail_of(route.grounds, result.flat_map(each => obeyed(each))) == route.trail
  claim result.size == loads.size
    and every i, load in loads { obeyed(result[i]) == route.steps()[load.first..load.last] }

  steps = route.steps()
  var all = List<List<Instruction>>()
  for i, load in loads {
    invariant all.size == i
    invariant all.flat_map(each => obeyed(each))
      == steps[..if i == 0 { 0 } else { loads[i - 1].last }]

    all.push(load_instructions(route, steps, load, load.share_of(stretches)))
  }

  all
}

fn load_instructions(
  route: Route,
  steps: [Direction],
  load: Load,
  stretches: [Stretch],
) -> List<Instruction> {
  proved require load.first <= load.last <= steps.size
  claim obeyed(result) == steps[load.first..load.last]

  var instructions = List<Instruction>(), done = load.first
  for stretch in stretches {
    invariant load.first <= done <= steps.size and obeyed(instructions) == steps[load.first..done]

    instructions.push(Instruction {
      purpose: :cut(stretch.number, route.trail[stretch.first]),
      going: legs_of(steps[done..stretch.first]),
      cutting: legs_of(steps[stretch.first..stretch.last]),
    })

    done = stretch.last
  }

  if load.has_trip {
    trip = done + (route.trail[done..].find(route.grounds.heap) else panic("it has a trip"))
    instructions.push(Instruction { purpose: :empty_bag, going: legs_of(steps[done..trip]) })
    done = trip
  }

  if done != load.last {
    instructions.push(Instruction { purpose: :stop, going: legs_of(steps[done..load.last]) })
  }

  instructions
}

fn legs_of(steps: [Direction]) -> List<Leg> {
  claim steps_in(result) == steps

  var legs = List<Leg>()
  for done, direction in steps {
    invariant steps_in(legs) == steps[..done]

    if edit legs.last() is some(leg) and leg.direction == direction {
      leg.count += 1
    } else {
      legs.push(Leg { direction, count: 1 })
    }
  }

  legs
}

// Numbers are padded to `width`. Places are named by their column and row in `bounds`.
pub fn direction_lines(
  route: Route,
  bounds: Area,
  instructions: [Instruction],
  width: Size,
  is_last: Bool,
) -> List<Text> {
  indent = " ".repeat(width + 2)
  var lines = instructions.map(instruction => {
    go = "Go {in_words(instruction.going)}"
    cutting = if instruction.cutting.is_empty() {
      "that square"
    } else {
      in_words(instruction.cutting)
    }

    match instruction.purpose {
      :cut(number, start) =>
        "{"{number}".pad_start(width)}. {go} to {bounds.name_of(start)}, and cut {cutting}."
      :empty_bag => "{indent}{go} to the heap, and empty the bag."
      :stop => "{indent}{go} to {bounds.name_of(route.at)}."
    }
  })

  if is_last { lines.push("{indent}That's the end of the route.") }
  lines
}

// Such as "east 3, south 1".
fn in_words(legs: [Leg]) -> Text {
  legs.map(leg => "{leg.direction.name} {leg.count}").join(", ")
}
