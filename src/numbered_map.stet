// What's handed to the helper: the whole job, and then a numbered map and directions for each bag
// load. It's plain ASCII, so that it prints anywhere.
import ./directions { Instruction, direction_lines, instructions_for }
import ./grid { Grid }
import ./loads { Load, loads_of }
import ./pages { Block, Pages, Section, body_height }
import ./paper { Paper }
import ./reach { Reach }
import ./route { Route }
import ./score { Measure, Score, clock_time }
import ./square { Area, Square }
import ./square_list { list_squares }
import ./stretches { Stretch, arrow, stretches_of }

const key: List<Text> = [
  "North is up. Start at H, the compost heap.",
  "Cut from each number along its arrows.",
  "* a single square   / slope   # bed   = path   x not cut",
  `. cut by an earlier load   " left for a later load`,
]

const overview_title = "Overview, with the last digit of the load that cuts each square:"

// A route, split into loads, and the paper that it's for.
type Job {
  route: read Route,
  paper: Paper,
  bounds: Area,
  stretches: List<Stretch>,
  loads: List<Load>,
  // For each square that's cut, the position of its load.
  cut_by: Map<Square, Size>,
}

fn Job.new(route: Route, paper: Paper) -> Job {
  stretches = stretches_of(route)
  loads = loads_of(route)
  var cut_by = Map<Square, Size>()
  for index, load in loads {
    for stretch in load.share_of(stretches) {
      for square in route.trail[stretch.first..=stretch.last] { cut_by[square] = index }
    }
  }

  Job { route, paper, bounds: route.grounds.bounds(), stretches, loads, cut_by }
}

// `name` is the route's, and `best_by` is what it was chosen for.
pub fn text(name: Str, best_by: Measure, route: Route, reach: Reach, paper: Paper) -> Text {
  proved require name.size <= 30

  lay_out("{name}, chosen for the {best_by.superlative}", route, reach, paper).text(name)
}

fn lay_out(title: Str, route: Route, reach: Reach, paper: Paper) -> Pages {
  // Pages fit their own paper, so it has to be hers.
  claim result.paper == paper

  job = Job.new(route, paper)
  var sections: List<Section> = [job.whole_job(title, reach, job.loads.map(_ => 0))]
  for index, instructions in instructions_for(route, job.loads, job.stretches) {
    sections.push(job.one_load(index, instructions))
  }

  // The whole job says where each load starts, which takes a trial to find out. It's the same
  // length whatever those numbers are.
  trial = Pages.new(paper, sections)
  sections[0] = job.whole_job(title, reach, trial.starts[1..])
  Pages.new(paper, sections)
}

fn paragraph(take lines: List<Text>) -> Block { Block { lines, is_spaced: true } }

// A page may end between any two of these lines.
fn loose_lines(take lines: List<Text>, indent: Size = 0) -> List<Block> {
  var blocks = List<Block>()
  for line in take lines {
    blocks.push(Block { lines: [line], is_spaced: blocks.is_empty(), indent })
  }

  blocks
}

// The heading stays with the first line. An empty list has none.
fn headed_list(heading: Str, take lines: List<Text>) -> List<Block> {
  var blocks = loose_lines(lines)
  if edit blocks.first() is some(first) { first.lines.insert(0, heading) }
  blocks
}

// A panel leaves room on its page for a heading, and a blank line after that.
fn Job.panels_of(self, grid: Grid) -> List<Area> {
  grid.panels(@paper.columns, body_height(@paper) - 2)
}

// ## The whole job

// `starts` has the page where each load starts.
fn Job.whole_job(self, title: Str, reach: Reach, starts: [Size]) -> Section {
  contents = List.filled_by(starts.size, i => "Load {i + 1} starts on page {starts[i]}.")
  squares = @route.grounds.squares.keys()
  uncut = list_squares(@bounds, squares, square => why_uncut(@route, reach, square))
  var blocks: List<Block> = [paragraph(summary(title, @route)), paragraph(key)]
  blocks.append(loose_lines(contents))
  blocks.append(@overview())
  blocks.append(@slope_list(squares))
  blocks.append(headed_list("Not cut:", uncut))
  Section { name: "The whole job", blocks }
}

fn summary(title: Str, route: Route) -> List<Text> {
  score = Score.of(route)
  [
    title,
    "Time {clock_time(score.seconds)}, turns {score.turns}, repeated squares {score.repeats}, "
      + "trips to empty the bag {score.trips}.",
    "The bag holds the clippings of {route.grounds.bag_size.with_noun("square", "squares")}.",
  ]
}

fn Job.overview(self) -> List<Block> {
  // A digit needs just one character, but then the rows' numbers would look like squares.
  grid = Grid.new(@bounds, @bounds, longest_label: 2)
  var blocks = @panels_of(grid).map(panel => {
    paragraph(grid.lines(panel, @route.grounds, square => @digit_for(square)))
  })

  blocks[0].lines.insert(0, overview_title)
  blocks
}

fn Job.digit_for(self, square: Square) -> Text {
  index = @cut_by.get(square) else return "x"
  "{(index + 1) % 10}"
}

fn why_uncut(route: Route, reach: Reach, square: Square) -> Text? {
  if not route.is_uncut(square) { return none }
  reach.reason(square)?.text else "not on this route"
}

// ## One load

fn Job.one_load(self, index: Size, instructions: [Instruction]) -> Section {
  load = @loads[index]
  name = "Load {index + 1} of {@loads.size}"
  var blocks: List<Block> = [paragraph([heading(name, load)])]

  // He may be carrying only this load, so it has the slopes that he'll see or go over.
  var in_view = copy @route.trail[load.first..=load.last]
  labels = labels_of(@route, load.share_of(@stretches))
  own = labels.keys()
  if area_around(own, @bounds) is some(area) {
    grid = Grid.new(@bounds, area, labels.values().map(label => label.size).max() else 0)
    for panel in @panels_of(grid) {
      if not own.any(square => panel.has(square)) { continue }
      lines = grid.lines(
        panel,
        @route.grounds,
        square => labels.get(square) else @mark_for(square, index),
      )
      blocks.push(paragraph(lines))
      in_view.append(panel.squares())
    }
  }

  blocks.append(@slope_list(in_view))
  width = "{@stretches.size}".size
  is_last = index == @loads.size - 1
  directions = direction_lines(@route, @bounds, instructions, width, is_last)

  // The rest of a long line is set further in than the start of any.
  blocks.append(loose_lines(directions, indent: width + 4))
  Section { name, blocks }
}

fn heading(name: Str, load: Load) -> Text {
  warning = if load.squares > 0 and not load.has_trip { ", and the bag isn't emptied" } else { "" }
  "{name}: cuts {load.squares.with_noun("square", "squares")}, "
    + "time {clock_time(load.seconds)}{warning}"
}

fn labels_of(route: Route, stretches: [Stretch]) -> Map<Square, Text> {
  var labels = Map<Square, Text>()
  for stretch in stretches {
    for square in route.trail[stretch.first..=stretch.last] {
      labels[square] = arrow(stretch.direction)
    }

    labels[route.trail[stretch.first]] = "{stretch.number}{arrow(stretch.direction)}"
  }

  labels
}

// What the map of one load shows on grass that isn't its own.
fn Job.mark_for(self, square: Square, index: Size) -> Text {
  other = @cut_by.get(square) else return "x"
  if other < index { "." } else { `"` }
}

// The smallest rectangle that holds `squares`, and one more on each side that's within `bounds`.
fn area_around(squares: [Square], bounds: Area) -> Area? {
  first = try squares.first()
  var area = Area.between(first, first)
  for square in squares { area = area.including(square) }
  Area {
    left: max(area.left - 1, bounds.left),
    top: max(area.top - 1, bounds.top),
    right: min(area.right + 1, bounds.right),
    bottom: min(area.bottom + 1, bounds.bottom),
  }
}

// ## Slopes

// The directions keep to the slopes' rules, but a helper who strays from them needs to know.
fn Job.slope_list(self, squares: [Square]) -> List<Block> {
  headed_list("Slopes:", list_squares(@bounds, squares, square => slope_warning(@route, square)))
}

fn slope_warning(route: Route, square: Square) -> Text? {
  some(:slope(forbidden)) = route.grounds.squares.get(square) else return none
  names = forbidden.directions().map(direction => direction.name)
  if names.is_empty() { none } else { "never go {names.join(" or ")}" }
}
