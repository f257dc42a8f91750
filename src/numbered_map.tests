import ./finish { suggest }
import ./helpers { SmallLawn, drawn, walked }
import ./reach { survey }

fn page_for(route: Route) -> Text { page("Route 1", route, survey(route.grounds)) }

test "a page has the map, the directions and what isn't cut" {
  route = walked(drawn(["H...#..", "=.<<#", " .  #"], bag_size: 6), "EEESWWWNSESNWN")
  expect page_for(route) == """
    Route 1
    Time 2:17, turns 11, repeated squares 2, trips to empty the bag 2.
    The bag holds the clippings of 6 squares.

       1  2  3  4  5  6  7
    1  H 1>  >  > ##  x  x
    2  =  <  </2</##
    3    3*       ##

    North is up. Start at H, the compost heap. Cut from each number along its arrows.
    * a single square   / slope   # bed   = path   x not cut

    1. Go east 1 to column 2, row 1, and cut east 2.
    2. Go south 1 to column 4, row 2, and cut west 2.
       Go west 1, north 1 to the heap, and empty the bag.
    3. Go south 1, east 1, south 1 to column 2, row 3, and cut that square.
       Go north 1, west 1, north 1 to the heap, and empty the bag.
       That's the end of the route.

    Slopes:
    Row 2, columns 3 to 4: never go east

    Not cut:
    Row 1, columns 6 to 7: no way in

    """
}

test "a route that stops short says so" {
  text = page_for(walked(drawn(["H..."]), "EEW"))
  expect text.contains("   Go west 1 to column 2, row 1.\n")
  expect text.ends_with("Not cut:\nRow 1, column 4: not on this route\n")
}

// Does what the directions say, as a helper would who had nothing but the page.
fn obey(text: Str) -> List<Direction> {
  var steps = List<Direction>()
  words = text.cut_text("Slopes:").0.words().list()
  for i in 1..words.size {
    direction = Direction.from_name(words[i - 1]) else continue
    steps.grow_by(words[i].trim_chars(ascii_set(",.")).to_int() else panic("no count"), direction)
  }

  steps
}

test "the directions give the route step for step, with every trip" (
  lawn: SmallLawn,
  walk: List<Direction>,
) {
  var route = walked(lawn.grounds())
  for direction in walk {
    route.step(direction) catch _ {}
  }

  for shown in [route, suggest(route, :time)?.route else route] {
    text = page_for(shown)
    expect obey(text) == shown.steps()
    expect text.count("and empty the bag") == shown.trips
  }
}

test "every cut square is in one stretch" (lawn: SmallLawn) {
  route = suggest(walked(lawn.grounds()), :time)?.route else panic("it's at the heap")
  squares = stretches_of(route).flat_map(stretch => copy route.trail[stretch.first..=stretch.last])
  expect squares.size == route.cut.size and Set.of(squares) == route.cut
}
