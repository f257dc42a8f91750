// The page that's handed to the helper: a route as a numbered map, with directions. It's plain
// ASCII, so that it prints anywhere.
import ./directions { direction_lines, instructions_for }
import ./loads { Load, loads_of }
import ./reach { Reach }
import ./route { Route }
import ./score { Score, clock_time }
import ./square { Area, Square }
import ./stretches { Stretch, arrow, stretches_of }

const key = """
  North is up. Start at H, the compost heap. Cut from each number along its arrows.
  * a single square   / slope   # bed   = path   x not cut
  """

pub fn page(title: Str, route: Route, reach: Reach) -> Text {
  stretches = stretches_of(route)
  var sections: List<Text> = [
    "{title}\n{summary(route)}",
    map_lines(route, stretches).join("\n"),
    key,
  ]

  bounds = route.grounds.bounds()
  slopes = list_squares(bounds, square => slope_warning(route, square))
  if not slopes.is_empty() { sections.push("Slopes:\n{slopes.join("\n")}") }

  uncut = list_squares(bounds, square => why_uncut(route, reach, square))

  if not uncut.is_empty() { sections.push("Not cut:\n{uncut.join("\n")}") }

  loads = loads_of(route)
  width = "{stretches.size}".size
  for index, instructions in instructions_for(route, loads, stretches) {
    is_last = index == loads.size - 1
    sections.push(heading("Load {index + 1} of {loads.size}", loads[index]))
    sections.push(direction_lines(route, bounds, instructions, width, is_last).join("\n"))
  }

  "{sections.join("\n\n")}\n"
}

fn heading(name: Str, load: Load) -> Text {
  warning = if load.squares > 0 and not load.has_trip { ", and the bag isn't emptied" } else { "" }
  "{name}: cuts {load.squares.with_noun("square", "squares")}, "
    + "time {clock_time(load.seconds)}{warning}"
}

// The directions keep to the slopes' rules, but a helper who strays from them needs to know.
fn slope_warning(route: Route, square: Square) -> Text? {
  some(:slope(forbidden)) = route.grounds.squares.get(square) else return none
  names = forbidden.directions().map(direction => direction.name)
  if names.is_empty() { none } else { "never go {names.join(" or ")}" }
}

fn why_uncut(route: Route, reach: Reach, square: Square) -> Text? {
  if not route.is_uncut(square) { return none }
  reach.reason(square)?.text else "not on this route"
}

fn summary(route: Route) -> Text {
  score = Score.of(route)
  "Time {clock_time(score.seconds)}, turns {score.turns}, repeated squares {score.repeats}, "
    + "trips to empty the bag {score.trips}.\n"
    + "The bag holds the clippings of {route.grounds.bag_size.with_noun("square", "squares")}."
}

// A line for each run of squares in a row that have the same remark.
pub fn list_squares(bounds: Area, remark_for: fn(Square) -> Text?) -> List<Text> {
  var lines = List<Text>()
  for y in bounds.top..=bounds.bottom {
    var x = bounds.left
    while x <= bounds.right {
      first = Square { x, y }
      x += 1
      remark = remark_for(first) else continue
      while x <= bounds.right and remark_for(Square { x, y }) == remark { x += 1 }

      from = bounds.column_of(first)
      to = bounds.column_of(Square { x: x - 1, y })
      columns = if from == to { "column {from}" } else { "columns {from} to {to}" }
      lines.push("Row {bounds.row_of(first)}, {columns}: {remark}")
    }
  }

  lines
}

fn map_lines(route: Route, stretches: [Stretch]) -> List<Text> {
  var labels = Map<Square, Text>()
  for stretch in stretches {
    for square in route.trail[stretch.first..=stretch.last] {
      labels[square] = arrow(stretch.direction)
    }

    labels[route.trail[stretch.first]] = "{stretch.number}{arrow(stretch.direction)}"
  }

  bounds = route.grounds.bounds()
  far_corner = Square { x: bounds.right, y: bounds.bottom }
  margin = "{bounds.row_of(far_corner)}".size
  width = max("{stretches.size}".size + 1, "{bounds.column_of(far_corner)}".size)

  var ruler = " ".repeat(margin + 1)
  for column in 1..=bounds.column_of(far_corner) { ruler.add("{"{column}".pad_start(width)} ") }

  var lines: List<Text> = [ruler.trim_end()]
  for y in bounds.top..=bounds.bottom {
    var line = "{"{bounds.row_of(Square { x: bounds.left, y })}".pad_start(margin)} "
    for x in bounds.left..=bounds.right {
      square = Square { x, y }
      line.add(cell(route, square, labels.get(square) else "x", width))
    }

    lines.push(line.trim_end())
  }

  lines
}

// A cell is one character wider than `width`, which leaves room to mark a slope.
fn cell(route: Route, square: Square, label: Str, width: Size) -> Text {
  if square == route.grounds.heap { return "{"H".pad_start(width)} " }
  ground = route.grounds.squares.get(square) else return " ".repeat(width + 1)
  match ground {
    :grass => "{label.pad_start(width)} "
    :slope(_) => "{label.pad_start(width)}/"
    :bed => "{"#".repeat(width)} "
    :path => "{"=".pad_start(width)} "
  }
}
