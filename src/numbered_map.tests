import ./finish { suggest }
import ./helpers { SmallLawn, at, drawn, hilly_routes, walked }
import ./reach { survey }
import ./square { Direction }
import ./way_back { has_way_back }

fn page_for(route: Route) -> Text { page("Route 1", route, survey(route.grounds)) }

test "a page has the map, the directions and what isn't cut" {
  route = walked(drawn(["H...#..", "=.<<#", " .  #"], bag_size: 6), "EEESWWWNSESNWN")
  expect page_for(route) == """
    Route 1
    Time 2:17, turns 11, repeated squares 2, trips to empty the bag 2.
    The bag holds the clippings of 6 squares.

       1  2  3  4  5  6  7
    1  H 1>  >  > ##  x  x
    2  =  <  </2</##
    3    3*       ##

    North is up. Start at H, the compost heap. Cut from each number along its arrows.
    * a single square   / slope   # bed   = path   x not cut

    1. Go east 1 to column 2, row 1, and cut east 2.
    2. Go south 1 to column 4, row 2, and cut west 2.
       Go west 1, north 1 to the heap, and empty the bag.
    3. Go south 1, east 1, south 1 to column 2, row 3, and cut that square.
       Go north 1, west 1, north 1 to the heap, and empty the bag.
       That's the end of the route.

    Slopes:
    Row 2, columns 3 to 4: never go east

    Not cut:
    Row 1, columns 6 to 7: no way in

    """
}

test "a route that stops short says so" {
  text = page_for(walked(drawn(["H..."]), "EEW"))
  expect text.contains("   Go west 1 to column 2, row 1.\n")
  expect text.ends_with("Not cut:\nRow 1, column 4: not on this route\n")
}

// Does what the directions say, as a helper would who had nothing but the page.
fn obey(text: Str) -> List<Direction> {
  var steps = List<Direction>()
  words = text.cut_text("Slopes:").0.words().list()
  for i in 1..words.size {
    direction = Direction.from_name(words[i - 1]) else continue
    steps.grow_by(words[i].trim_chars(ascii_set(",.")).to_int() else panic("no count"), direction)
  }

  steps
}

test "the directions give the route step for step, with every trip" (
  lawn: SmallLawn,
  walk: List<Direction>,
) {
  var route = walked(lawn.grounds())
  for direction in walk {
    route.step(direction) catch _ {}
  }

  for shown in [route, suggest(route, :time)?.route else route] {
    text = page_for(shown)
    expect obey(text) == shown.steps()
    expect text.count("and empty the bag") == shown.trips
  }
}

test "every cut square is in one stretch" (lawn: SmallLawn) {
  route = suggest(walked(lawn.grounds()), :time)?.route else panic("it's at the heap")
  squares = stretches_of(route).flat_map(stretch => copy route.trail[stretch.first..=stretch.last])
  expect squares.size == route.cut.size and Set.of(squares) == route.cut
}

fn numbers_in(text: Str) -> List<Int> {
  text.words().filter_map(word => word.trim_chars(ascii_set(",.:")).to_int())
}

// The map's cells by column and row, cut up by where the ruler's numbers end.
fn read_map(text: Str) -> Map<Square, Text> {
  lines = text.split_text("\n\n").list()[1].lines()
  ruler = "{lines[0]} "
  ends = List
    .filled_by(ruler.size, i => i)
    .filter(i => i > 0 and ruler[i] == ' ' and ruler[i - 1] != ' ')
  var cells = Map<Square, Text>()
  for row in 1..lines.size {
    line = lines[row].pad_end(ruler.size)
    var start = "{lines.size - 1}".size + 1
    for i, end in ends {
      cells[at(i + 1, row)] = line[start..=end].trim()
      start = end + 1
    }
  }

  cells
}

// What a list such as "Not cut:" says of each square, by column and row.
fn read_list(text: Str, heading: Str) -> Map<Square, Text> {
  var remarks = Map<Square, Text>()
  list = text.cut_text("\n{heading}\n").1 else return remarks
  for line in list.cut_text("\n\n").0.lines() {
    (place, some(remark)) = line.cut_text(": ") else panic("no remark")
    numbers = numbers_in(place)
    for column in numbers[1]..=numbers[numbers.size - 1] {
      remarks[at(column, numbers[0])] = remark
    }
  }

  remarks
}

test "each numbered line names the square that it gets to, which has that number on the map" (
  seed: u64,
) {
  for route in hilly_routes(seed) {
    text = page_for(route)
    cells = read_map(text)
    var here = cells.keys().first_where(square => cells[square] == "H") else panic("no heap")
    var number = 0, cut_count = 0
    for line in text.split_text("\n\n").list()[3].lines() {
      (going, cutting) = line.cut_text(", and cut ")
      for direction in obey(going) { here = here.next(direction) }
      if line.contains("to the heap") { expect cells[here] == "H" }
      if line.contains("to column") { expect going.contains("to column {here.x}, row {here.y}") }

      steps = obey(cutting else continue)
      number += 1
      cut_count += steps.size + 1
      expect line.trim().starts_with("{number}. ")
      expect cells[here].trim_suffix("/") == "{number}{arrow(steps.first())}"
      for direction in steps {
        here = here.next(direction)
        expect cells[here].trim_suffix("/") == arrow(direction)
      }
    }

    expect cut_count == route.cut.size
  }
}

test "the page marks and lists just the grass that isn't cut, and every slope's rule" (seed: u64) {
  for route in hilly_routes(seed) {
    text = page_for(route)
    reach = survey(route.grounds)
    not_cut = read_list(text, "Not cut:")
    slopes = read_list(text, "Slopes:")
    for place, cell in read_map(text) {
      square = at(place.x - 3, place.y - 2)
      ground = route.grounds.squares.get(square)
      expect cell.starts_with("#") == (ground == :bed)
      expect cell.ends_with("/") == (ground is some(:slope(_)))
      expect cell.starts_with("x") == route.is_uncut(square)
      expect not_cut.has(place) == route.is_uncut(square)
      if reach.reason(square) is some(reason) {
        // Only a stranded route can have cut it.
        if route.is_uncut(square) {
          expect not_cut[place] == reason.text
        } else {
          expect not has_way_back(route)
        }
      }

      for direction in Direction.all {
        expect (slopes.get(place)?.contains(direction.name) == true)
          == (ground is some(:slope(forbidden)) and forbidden.has(direction))
      }
    }
  }
}
