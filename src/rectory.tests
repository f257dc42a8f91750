// The example lawn, from its suggested finish to the helper's pages.
import ./app { App }
import ./plan { Plan }
import ./test_helpers/keyboard { press }
import ./test_helpers/lawns { at }
import ./test_helpers/printout { Printout }

const lawn_file: [u8] = embed "../examples/rectory/lawn.json"

fn with_suggestion_kept() -> App {
  var app = App.new(Plan.decode(lawn_file))
  _ = press(edit app, "2f\r\rk")
  app
}

test "the rectory is five loads" {
  text = with_suggestion_kept().lawn.numbered_map()
  expect text.contains("\nTime 14:26,")
  loads = Printout.of(text).loads
  expect loads.map(load => copy load.heading) == [
    "Load 1 of 5: cuts 55 squares, time 2:47",
    "Load 2 of 5: cuts 46 squares, time 1:45",
    "Load 3 of 5: cuts 59 squares, time 2:36",
    "Load 4 of 5: cuts 60 squares, time 3:44",
    "Load 5 of 5: cuts 31 squares, time 3:34",
  ]

  second = loads[1]
  expect second.cells.size == 4 * 24
  expect second.cells.all((place, _) => 5 <= place.y <= 8 and 1 <= place.x <= 24)
  expect second.cells.values().filter(cell => cell.bytes.any(c => c.is_digit())) == ["9>", "10<"]
  expect second.slopes.size == 16
  for column in 15..=22 {
    for row in [7, 8] {
      expect second.slopes[at(column, row)] == "never go north or south"
    }
  }
}

test "turning the paper changes the pages, and not the route" {
  var app = with_suggestion_kept()
  before = app.lawn
  upright = before.numbered_map()
  expect press(edit app, "3").contains("Paper: upright, {Printout.of(upright).page_count} pages")

  screen = press(edit app, "p")
  sideways = Printout.of(app.lawn.numbered_map(), :sideways)
  expect screen.contains("Paper: sideways, {sideways.page_count} pages")
  expect screen.contains("p turn the paper") and screen.contains("q quit")
  expect screen.contains("14:26") and app.lawn.best() == 0 and app.lawn.kept == before.kept

  expect press(edit app, "u").contains("Paper: upright, {Printout.of(upright).page_count} pages")
  expect app.lawn.numbered_map() == upright
}
