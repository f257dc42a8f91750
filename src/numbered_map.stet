// The page that's handed to the helper: a route as a numbered map, with directions. It's plain
// ASCII, so that it prints anywhere.
import ./reach { Reach }
import ./route { Route }
import ./rules
import ./score { Score, clock_time }
import ./square { Area, Direction, Square }
import ./stretches { Stretch, arrow, stretches_of }

const key = """
  North is up. Start at H, the compost heap. Cut from each number along its arrows.
  * a single square   / slope   # bed   = path   x not cut
  """

pub fn page(title: Str, route: Route, reach: Reach) -> Text {
  stretches = stretches_of(route)
  var sections: List<Text> = [
    "{title}\n{summary(route)}",
    map_lines(route, stretches).join("\n"),
    key,
    direction_lines(route, stretches).join("\n"),
  ]

  bounds = route.grounds.bounds()
  slopes = list_squares(bounds, square => slope_warning(route, square))
  if not slopes.is_empty() { sections.push("Slopes:\n{slopes.join("\n")}") }

  uncut = list_squares(bounds, square => why_uncut(route, reach, square))

  if not uncut.is_empty() { sections.push("Not cut:\n{uncut.join("\n")}") }
  "{sections.join("\n\n")}\n"
}

// The directions keep to the slopes' rules, but a helper who strays from them needs to know.
fn slope_warning(route: Route, square: Square) -> Text? {
  some(:slope(forbidden)) = route.grounds.squares.get(square) else return none
  names = forbidden.directions().map(direction => direction.name)
  if names.is_empty() { none } else { "never go {names.join(" or ")}" }
}

fn why_uncut(route: Route, reach: Reach, square: Square) -> Text? {
  if not route.is_uncut(square) { return none }
  reach.reason(square)?.text else "not on this route"
}

fn summary(route: Route) -> Text {
  score = Score.of(route)
  "Time {clock_time(score.seconds)}, turns {score.turns}, repeated squares {score.repeats}, "
    + "trips to empty the bag {score.trips}.\n"
    + "The bag holds the clippings of {route.grounds.bag_size.with_noun("square", "squares")}."
}

// A line for each run of squares in a row that have the same remark.
pub fn list_squares(bounds: Area, remark_for: fn(Square) -> Text?) -> List<Text> {
  var lines = List<Text>()
  for y in bounds.top..=bounds.bottom {
    var x = bounds.left
    while x <= bounds.right {
      first = Square { x, y }
      x += 1
      remark = remark_for(first) else continue
      while x <= bounds.right and remark_for(Square { x, y }) == remark { x += 1 }

      from = bounds.column_of(first)
      to = bounds.column_of(Square { x: x - 1, y })
      columns = if from == to { "column {from}" } else { "columns {from} to {to}" }
      lines.push("Row {bounds.row_of(first)}, {columns}: {remark}")
    }
  }

  lines
}

fn map_lines(route: Route, stretches: [Stretch]) -> List<Text> {
  var labels = Map<Square, Text>()
  for index, stretch in stretches {
    for square in route.trail[stretch.first..=stretch.last] {
      labels[square] = arrow(stretch.direction)
    }

    labels[route.trail[stretch.first]] = "{index + 1}{arrow(stretch.direction)}"
  }

  bounds = route.grounds.bounds()
  far_corner = Square { x: bounds.right, y: bounds.bottom }
  margin = "{bounds.row_of(far_corner)}".size
  width = max("{stretches.size}".size + 1, "{bounds.column_of(far_corner)}".size)

  var ruler = " ".repeat(margin + 1)
  for column in 1..=bounds.column_of(far_corner) { ruler.add("{"{column}".pad_start(width)} ") }

  var lines: List<Text> = [ruler.trim_end()]
  for y in bounds.top..=bounds.bottom {
    var line = "{"{bounds.row_of(Square { x: bounds.left, y })}".pad_start(margin)} "
    for x in bounds.left..=bounds.right {
      square = Square { x, y }
      line.add(cell(route, square, labels.get(square) else "x", width))
    }

    lines.push(line.trim_end())
  }

  lines
}

// A cell is one character wider than `width`, which leaves room to mark a slope.
fn cell(route: Route, square: Square, label: Str, width: Size) -> Text {
  if square == route.grounds.heap { return "{"H".pad_start(width)} " }
  ground = route.grounds.squares.get(square) else return " ".repeat(width + 1)
  match ground {
    :grass => "{label.pad_start(width)} "
    :slope(_) => "{label.pad_start(width)}/"
    :bed => "{"#".repeat(width)} "
    :path => "{"=".pad_start(width)} "
  }
}

// Some steps in one direction.
data Leg { direction: Direction, count: Size }

// `cut` has the number of a stretch, and the square where that starts.
type Purpose = cut(Int, Square) | empty_bag | stop

// One line of the directions: go somewhere, and then perhaps cut on from there.
data Instruction { purpose: Purpose, going: List<Leg>, cutting: List<Leg> = [] }

spec fn steps_in(legs: [Leg]) -> [Direction] {
  legs.flat_map(leg => range_list(0, leg.count).map(_ => leg.direction))
}

// The steps that a helper takes who does as she's told.
spec fn obeyed(instructions: [Instruction]) -> [Direction] {
  instructions.flat_map(each => steps_in(each.going) + steps_in(each.cutting))
}

fn instructions_for(route: Route, stretches: [Stretch]) -> List<Instruction> {
  claim rules.trail_of(route.grounds, obeyed(result)) == route.trail

  steps = route.steps()
  var instructions = List<Instruction>(), done: Size = 0
  for index, stretch in stretches {
    invariant done <= steps.size and obeyed(instructions) == steps[..done]

    if heap_visit(route, done, stretch.first) is some(visit) {
      instructions.push(Instruction { purpose: :empty_bag, going: legs_of(steps[done..visit]) })
      done = visit
    }

    instructions.push(Instruction {
      purpose: :cut(index + 1, route.trail[stretch.first]),
      going: legs_of(steps[done..stretch.first]),
      cutting: legs_of(steps[stretch.first..stretch.last]),
    })

    done = stretch.last
  }

  if heap_visit(route, done, steps.size) is some(visit) {
    instructions.push(Instruction { purpose: :empty_bag, going: legs_of(steps[done..visit]) })
    done = visit
  }

  if done < steps.size {
    instructions.push(Instruction { purpose: :stop, going: legs_of(steps[done..]) })
  }

  instructions
}

fn legs_of(steps: [Direction]) -> List<Leg> {
  claim steps_in(result) == steps

  var legs = List<Leg>()
  for done, direction in steps {
    invariant steps_in(legs) == steps[..done]

    if edit legs.last() is some(leg) and leg.direction == direction {
      leg.count += 1
    } else {
      legs.push(Leg { direction, count: 1 })
    }
  }

  legs
}

// The first time at the heap between a stretch that ends at `from`, and `to`.
fn heap_visit(route: Route, from: Size, to: Size) -> Size? {
  if from == 0 { return none }  // Nothing has been cut yet.
  from + try route.trail[from..=to].find(route.grounds.heap)
}

fn direction_lines(route: Route, stretches: [Stretch]) -> List<Text> {
  bounds = route.grounds.bounds()
  width = "{stretches.size}".size
  indent = " ".repeat(width + 2)
  var lines = instructions_for(route, stretches).map(instruction => {
    go = "Go {in_words(instruction.going)}"
    cutting = if instruction.cutting.is_empty() {
      "that square"
    } else {
      in_words(instruction.cutting)
    }

    match instruction.purpose {
      :cut(number, start) =>
        "{"{number}".pad_start(width)}. {go} to {bounds.name_of(start)}, and cut {cutting}."
      :empty_bag => "{indent}{go} to the heap, and empty the bag."
      :stop => "{indent}{go} to {bounds.name_of(route.at)}."
    }
  })

  lines.push("{indent}That's the end of the route.")
  lines
}

// Such as "east 3, south 1".
fn in_words(legs: [Leg]) -> Text {
  legs.map(leg => "{leg.direction.name} {leg.count}").join(", ")
}
