import random
import ./finish { suggest }
import ./grounds { BagSize }
import ./reach { survey }
import ./square { Direction }
import ./test_helpers/lawns { SmallGrounds, at, drawn, hilly_routes, steps, walked }
import ./test_helpers/printout { Part, Printout, obey }
import ./way_back { has_way_back }

fn map_text_for(route: Route, paper: Paper = :upright) -> Text {
  text("Route 1", :time, route, survey(route.grounds), paper)
}

test "the numbered map has its maps, the directions and what isn't cut" {
  route = walked(drawn(["H...#..", "=.<<#", " .  #"], bag_size: 6), "EEESWWWNSESNWN")
  expect map_text_for(route) == """
    Route 1, page 1 of 1

    Route 1, chosen for the shortest time
    Time 2:17, turns 11, repeated squares 2, trips to empty the bag 2.
    The bag holds the clippings of 6 squares.

    North is up. Start at H, the compost heap.
    Cut from each number along its arrows.
    * a single square   / slope   # bed   = path   x not cut
    . cut by an earlier load   " left for a later load

    Load 1 starts on page 1.
    Load 2 starts on page 1.

    Overview, with the last digit of the load that cuts each square:
       1  2  3  4  5  6  7
    1  H  1  1  1 ##  x  x
    2  =  1  1/ 1/##
    3     2       ##

    Slopes:
    Row 2, columns 3 to 4: never go east

    Not cut:
    Row 1, columns 6 to 7: no way in

    Load 1 of 2: cuts 6 squares, time 1:02

       1  2  3  4  5
    1  H 1>  >  > ##
    2  =  <  </2</##
    3     "       ##

    Slopes:
    Row 2, columns 3 to 4: never go east

    1. Go east 1 to column 2, row 1, and cut east 2.
    2. Go south 1 to column 4, row 2, and cut west 2.
       Go west 1, north 1 to the heap, and empty the bag.

    Load 2 of 2: cuts 1 square, time 1:15

       1  2  3
    2  =  .  ./
    3    3*

    Slopes:
    Row 2, column 3: never go east

    3. Go south 1, east 1, south 1 to column 2, row 3, and cut that square.
       Go north 1, west 1, north 1 to the heap, and empty the bag.
       That's the end of the route.

    """
}

test "a route that stops short says so" {
  map_text = map_text_for(walked(drawn(["H..."]), "EEW"))
  expect map_text.contains("   Go west 1 to column 2, row 1.\n")
  expect map_text.contains("Not cut:\nRow 1, column 4: not on this route\n\n")
}

fn printout_for(rows: [Str], letters: Str, bag_size: BagSize = 4) -> Printout {
  Printout.of(map_text_for(walked(drawn(rows, bag_size), letters)))
}

fn Printout.headings(self) -> List<Text> { @loads.map(load => copy load.heading) }

const two_rows: List<Str> = ["H...", "...."]

// The cells of a map in one row, with a space between each and the next.
fn Part.row(self, row: Int) -> Text {
  @cells.keys().filter(square => square.y == row).map(square => copy @cells[square]).join(" ")
}

fn Part.columns(self) -> List<Int> { Set.of(@cells.keys().map(square => square.x)).keys() }

test "each load has a map of its own, and the overview shows which load cuts what" {
  printout = printout_for(two_rows, "EEEWWWSEEEWWWN")
  expect printout.headings()
    == ["Load 1 of 2: cuts 3 squares, time 0:57", "Load 2 of 2: cuts 4 squares, time 1:08"]
  expect printout.page_count == 1
  expect printout.whole_job.row(1) == "H 1 1 1" and printout.whole_job.row(2) == "2 2 2 2"
  expect printout.loads[0].row(1) == "H 1> > >" and printout.loads[0].row(2) == `" " " "`
  expect printout.loads[1].row(1) == "H . . ." and printout.loads[1].row(2) == "2> > > >"
}

test "a load warns of a slope on the way, though its map doesn't show it" {
  loads = printout_for(["H-....."], "EEEWWWEEEEEEWWWWWW", bag_size: 3).loads
  expect loads[1].heading == "Load 2 of 2: cuts 3 squares, time 1:09"
  expect loads[1].columns() == [4, 5, 6, 7]
  for load in loads {
    expect load.slopes == Map.of_pairs([(at(2, 1), "never go north or south")])
  }
}

test "a map that's too wide or too tall is in panels, which show each square once" {
  wide = printout_for(["H{".".repeat(119)}"], "E".repeat(119) + "W".repeat(119), bag_size: 200)
  expect wide.headings() == ["Load 1 of 1: cuts 119 squares, time 4:49"]
  expect wide.loads[0].panels.size == 7 and wide.whole_job.panels.size == 7
  expect wide.loads[0].columns() == List.filled_by(120, i => i + 1)
  expect wide.loads[0].row(1) == "H 1>{" >".repeat(118)}"

  rows = "H{" .".repeat(79)}"
  tall = printout_for(rows.words().list(), "S".repeat(79) + "N".repeat(79), bag_size: 200)
  expect tall.loads[0].panels.size == 2 and tall.whole_job.panels.size == 2
  expect tall.loads[0].cells.keys() == List.filled_by(80, i => at(1, i + 1))
  expect tall.loads[0].cells.values().join(" ") == "H 1v{" v".repeat(78)}"
}

test "a panel in which the load cuts nothing is left out, and so are its slopes" {
  rows = ["H.{"=".repeat(72)}.", "{" ".repeat(37)}-{" ".repeat(35)}-"]
  printout = printout_for(rows.map(row => row[..]), "E".repeat(74) + "W".repeat(74))
  load = printout.loads[0]
  expect load.panels.size == 2 and load.columns().filter(column => 25 < column <= 50).is_empty()
  expect load.slopes.keys() == [at(74, 2)]
  expect printout.whole_job.columns().size == 75 and printout.whole_job.slopes.size == 2
}

test "long lines of directions wrap, and no number is parted from its word" {
  var rows = List.filled(21, "=".repeat(21))
  rows[0] = "H{"=".repeat(20)}"
  rows[20] = "{"=".repeat(20)}."
  letters = "ES".repeat(20) + "NW".repeat(20)
  map_text = map_text_for(walked(drawn(rows.map(row => row[..]), bag_size: 10), letters))
  directions = Printout.of(map_text).directions()
  expect obey(directions.join(" ")) == steps(letters)
  expect directions[0].size > 80 and directions[1].size > 80
  for word in ["north", "east", "south", "west", "row", "column"] {
    expect not map_text.contains("{word}\n")
  }
}

test "a line of directions moves whole to the next page, unless no page could hold it" {
  for (wanders, is_whole) in [(220, true), (300, false)] {
    letters = "WE".repeat(wanders) + "EW"
    map_text = map_text_for(walked(drawn(["=H."]), letters))
    expect obey(Printout.of(map_text).directions().join(" ")) == steps(letters)
    expect map_text.split('\x0c').filter(each => each.contains("west 1, east 1")).size
      == if is_whole { 1 } else { 2 }
  }
}

test "a map is split just when it can't go on a page under its heading" {
  for (height, panel_count) in [(55, 1), (56, 2), (110, 2)] {
    rows = "H{" .".repeat(height - 1)}"
    map_text =
      map_text_for(walked(drawn(rows.words().list(), bag_size: 200), "S".repeat(height - 1)))
    expect Printout.of(map_text).loads[0].panels.size == panel_count
    expect map_text.split('\x0c')
      .any(each => each.contains("Load 1 of 1: ") and each.contains(" 1v"))
  }
}

test "a last load with no trip says that the bag isn't emptied" {
  printout = printout_for(two_rows, "EEEWWWSE")
  expect printout.headings() == [
    "Load 1 of 2: cuts 3 squares, time 0:57",
    "Load 2 of 2: cuts 2 squares, time 0:08, and the bag isn't emptied",
  ]
  expect printout.whole_job.not_cut.keys() == [at(3, 2), at(4, 2)]
}

test "steps that cut nothing go with the next load, or else with the one before" {
  after = printout_for(two_rows, "EEEWWWEW")
  expect after.headings() == ["Load 1 of 1: cuts 3 squares, time 1:11"]
  expect after.directions()[1..] == [
    "Go west 3 to the heap, and empty the bag.",
    "Go east 1, west 1 to column 1, row 1.",
    "That's the end of the route.",
  ]

  between = printout_for(two_rows, "EEEWWWEWSEEEWWWN")
  expect between.headings()
    == ["Load 1 of 2: cuts 3 squares, time 0:57", "Load 2 of 2: cuts 4 squares, time 1:22"]
  expect between.loads[1].directions[0]
    == "2. Go east 1, west 1, south 1 to column 1, row 2, and cut east 3."
}

test "a route with no steps, which only a file can have, is one load" {
  printout = printout_for(["H."], "")
  expect printout.headings() == ["Load 1 of 1: cuts 0 squares, time 0:00"]
  expect printout.directions() == ["That's the end of the route."]
}

test "a load that cuts nothing has directions but no map" {
  printout = printout_for(["H=."], "EW")
  expect printout.headings() == ["Load 1 of 1: cuts 0 squares, time 0:08"]
  expect printout.loads[0].cells.is_empty()
  expect printout.directions()
    == ["Go east 1, west 1 to column 1, row 1.", "That's the end of the route."]
}

test "the directions give the route step for step, with every trip" (
  small: SmallGrounds,
  walk: List<Direction>,
) {
  var route = walked(small.grounds())
  for direction in walk {
    route.step(direction) catch _ {}
  }

  for shown in [route, suggest(route, :time)?.route else route] {
    directions = Printout.of(map_text_for(shown)).directions().join(" ")
    expect obey(directions) == shown.steps()
    expect directions.count("and empty the bag") == shown.trips
  }
}

test "every cut square is in one stretch" (small: SmallGrounds) {
  route = suggest(walked(small.grounds()), :time)?.route else panic("it's at the heap")
  squares = stretches_of(route).flat_map(stretch => copy route.trail[stretch.first..=stretch.last])
  expect squares.size == route.cut.size and Set.of(squares) == route.cut
}

test "each load's heading has the squares and the time of its directions" (seed: u64) {
  for route in hilly_routes(seed) {
    var mower = Route.new(route.grounds)
    loads = Printout.of(map_text_for(route)).loads
    for index, load in loads {
      before = Score.of(mower)
      mower.follow(obey(load.directions.join(" ")))
      after = Score.of(mower)
      expect load.heading
        == "Load {index + 1} of {loads.size}: "
          + "cuts {(before.uncut - after.uncut).with_noun("square", "squares")}, "
          + "time {clock_time(after.seconds - before.seconds)}"
          + if mower.load > 0 { ", and the bag isn't emptied" } else { "" }
      expect load.directions.count(line => line.ends_with("empty the bag."))
        == after.trips - before.trips
    }

    expect mower == route
  }
}

// Follows the directions, and returns what each load's map should have on the squares that it cuts.
fn labels_by_directions(printout: Printout) -> List<Map<Square, Text>> {
  overview = printout.whole_job.cells
  var here = overview.keys().first_where(square => overview[square] == "H") else panic("no heap")
  var number = 0, all_labels = List<Map<Square, Text>>()
  for load in printout.loads {
    var labels = Map<Square, Text>()
    for line in load.directions {
      (going, cutting) = line.cut_text(", and cut ")
      for direction in obey(going) { here = here.next(direction) }
      if line.contains("to the heap") { expect overview[here] == "H" }
      if line.contains("to column") { expect going.contains("to column {here.x}, row {here.y}") }

      cuts = obey(cutting else continue)
      number += 1
      expect line.starts_with("{number}. ")
      labels[here] = "{number}{arrow(cuts.first())}"
      for direction in cuts {
        here = here.next(direction)
        labels[here] = arrow(direction)
      }
    }

    all_labels.push(labels)
  }

  all_labels
}

// What any map shows on a square, where `label` is what it has for grass.
fn expected_cell(route: Route, square: Square, label: Str) -> Text {
  if square == route.grounds.heap { return "H" }
  match route.grounds.squares.get(square) else return "" {
    :grass => label
    :slope(_) => "{label}/"
    :bed => "#"
    :path => "="
  }
}

// A bed is as wide as its cell.
fn Part.cell(self, place: Square) -> Text {
  if @cells[place].starts_with("#") { "#" } else { @cells[place] }
}

// Any smaller rectangle fits on either paper, with numbers of up to three digits.
fn is_large(rectangle: [Square]) -> Bool {
  first = rectangle[0]
  last = rectangle[rectangle.size - 1]
  last.x - first.x + 1 > 15 or last.y - first.y + 1 > 35
}

// Checks every map and every load's slopes against the directions, and the route's own grounds.
fn check_maps(route: Route, printout: Printout) {
  bounds = route.grounds.bounds()
  square_at = Map.of(bounds.squares(), square => {
    (at(square.x - bounds.left + 1, square.y - bounds.top + 1), square)
  })

  all_labels = labels_by_directions(printout)
  expect all_labels.sum(labels => labels.size) == route.cut.size
  expect Set.of(all_labels.flat_map(labels => labels.keys()).map(place => square_at[place]))
    == route.cut

  expect printout.whole_job.cells.size == square_at.size
  for place, square in square_at {
    cutter = all_labels.find_where(labels => labels.has(place))
    digit = if cutter is some(index) { "{index + 1}".last_bytes(1) } else { "x" }
    expect printout.whole_job.cell(place) == expected_cell(route, square, digit)
  }

  var mower = Route.new(route.grounds)
  for index, load in printout.loads {
    own = all_labels[index].keys()
    in_rectangle = square_at.keys().filter(place => {
      own.any(cut => cut.x <= place.x + 1)
        and own.any(cut => cut.x >= place.x - 1)
        and own.any(cut => cut.y <= place.y + 1)
        and own.any(cut => cut.y >= place.y - 1)
    })

    // Only a map that's too large for one panel may have some left out.
    shown = Set.of(load.cells.keys())
    expect Set.of(in_rectangle).has_all(shown) and shown.has_all(Set.of(own))
    expect load.panels.all(panel => panel.any(place => all_labels[index].has(place)))
    expect shown.size == in_rectangle.size or is_large(in_rectangle)

    for place, _ in load.cells {
      label = match all_labels.find_where(labels => labels.has(place)) {
        none => "x"
        some(other) if other < index => "."
        some(other) if other > index => `"`
        else => all_labels[index][place]
      }

      expect load.cell(place) == expected_cell(route, square_at[place], label)
    }

    start = mower.step_count()
    mower.follow(obey(load.directions.join(" ")))
    gone_over = Set.of(mower.trail[start..])
    for place, square in square_at {
      is_needed = load.cells.has(place) or gone_over.has(square)
      expect load.slopes.get(place)
        == if is_needed { printout.whole_job.slopes.get(place) } else { none }
    }
  }
}

test "each load's map and slopes, and the overview, agree with the directions" (
  seed: u64,
  paper: Paper,
) {
  for route in hilly_routes(seed) {
    check_maps(route, Printout.of(map_text_for(route, paper), paper))
  }
}

test "they agree on a lawn that needs many panels and pages" (seed: u64, paper: Paper) {
  var rng = random.new(seed)
  marks = "{"=".repeat(80)}..#-|>v "
  var rows = List.filled(58, Text())
  for edit row in rows {
    for _ in 0..30 { row.push(marks[rng.below(marks.size)]) }
  }

  rows[30] = "H{rows[30]}"
  grounds = drawn(rows.map(row => row[..]), bag_size: 15 + rng.below(30))
  route = suggest(walked(grounds), :time)?.route else panic("it's at the heap")
  check_maps(route, Printout.of(map_text_for(route, paper), paper))
}

test "the whole job marks and lists just the grass that isn't cut, and every slope's rule" (
  seed: u64,
) {
  for route in hilly_routes(seed) {
    Part { cells, slopes, not_cut, .. } = Printout.of(map_text_for(route)).whole_job
    reach = survey(route.grounds)
    for place, cell in cells {
      square = at(place.x - 3, place.y - 2)
      ground = route.grounds.squares.get(square)
      expect cell.starts_with("#") == (ground == :bed)
      expect cell.ends_with("/") == (ground is some(:slope(_)))
      expect cell.starts_with("x") == route.is_uncut(square)
      expect not_cut.has(place) == route.is_uncut(square)
      if reach.reason(square) is some(reason) {
        // Only a stranded route can have cut it.
        if route.is_uncut(square) {
          expect not_cut[place] == reason.text
        } else {
          expect not has_way_back(route)
        }
      }

      for direction in Direction.all {
        expect (slopes.get(place)?.contains(direction.name) == true)
          == (ground is some(:slope(forbidden)) and forbidden.has(direction))
      }
    }
  }
}
