// Reversing a kept route, from the lawn alone to the key and the helper's pages.
import random
import ./app { App }
import ./grounds { Grounds }
import ./plan { Steps }
import ./route { Route }
import ./square { Square }
import ./test_helpers/keyboard { line_with, press }
import ./test_helpers/lawns {
  any_direction, drawn, hilly_routes, lawn_with, plan_with, route_of, steps, walked,
}
import ./test_helpers/printout { Printout }

const oblong = drawn(["H...", "...."], bag_size: 8)
const three_by_three = drawn(["H..", "...", "..."], bag_size: 5)

fn reversal(take lawn: Lawn, position: Size) -> Steps {
  reverse_kept(edit lawn, position)
  expect lawn == Lawn.new(lawn.plan)
  lawn.plan.kept[position]
}

test "a route isn't reversed if it doesn't fit, or if that would add nothing" {
  lawn = lawn_with(drawn(["H.#", "..."]), kept: ["EE", "EW", "ESWN", "SENW", "ESWNE"])
  expect reversal(lawn, 0) fails :does_not_fit
  expect reversal(lawn, 1) fails :no_difference
  expect reversal(lawn, 2) fails :already_kept(3)
  expect reversal(lawn, 4) == route_of("SENWE")
}

test "a route isn't reversed against a one-way slope" {
  expect reversal(lawn_with(drawn(["H>.", "..."]), kept: ["EESWWN"]), 0) fails :would_not_fit(
    :refused(:blocked(:slope))
  )

  // Neither a slope that's crossed both ways nor one after the last outing is in the way.
  expect reversal(lawn_with(drawn(["H-.", "..."]), kept: ["EESWWN"]), 0) == route_of("SEENWW")
  expect reversal(lawn_with(drawn(["H.>.", "...."]), kept: ["ESWNEEE"]), 0) == route_of("SENWEEE")
}

test "a route that's kept twice isn't reversed, since it couldn't be reversed back" {
  lawn = lawn_with(drawn(["H.", ".."]), kept: ["ESWN", "ESWN"])
  expect reversal(lawn, 0) fails :kept_twice(1)
  expect reversal(lawn, 1) fails :kept_twice(0)
}

// ## With the r key

// Opens the Compare screen, with Route 1 selected.
fn comparing(take grounds: Grounds, routes: [Str], walk: Str = "") -> App {
  var app = App.new(plan_with(grounds, routes, walk))
  _ = press(edit app, "3")
  app
}

fn routes_in(app: App) -> List<Text> {
  app.lawn.plan.kept.map(kept => kept.map(direction => "{direction.letter}").join(""))
}

fn load_headings(app: App) -> List<Text> {
  Printout.of(app.lawn.numbered_map()).loads.map(load => copy load.heading)
}

fn expect_refusal(take app: App, reason: Str) {
  before = app.lawn
  expect press(edit app, "r").contains(reason) and app.lawn == before
  expect press(edit app, "u").contains("There's nothing to undo.")
}

test "r reverses the route and its numbered map, and r again puts both back" {
  var app = comparing(oblong, ["EEESWWWN"])
  map = app.lawn.numbered_map()
  expect line_with(press(edit app, ""), "> Route").starts_with("> Route 1 1:02 ")

  screen = press(edit app, "r")
  expect screen.contains("Reversed Route 1. Route 1 is best, and is the one in numbered-map.txt.")
  expect routes_in(app) == ["SEEENWWW"]
    and line_with(screen, "> Route").starts_with("> Route 1 1:02 ")
  expect Printout.of(app.lawn.numbered_map()).directions()[0]
    == "1. Go south 1 to column 1, row 2, and cut east 3."

  _ = press(edit app, "r")
  expect routes_in(app) == ["EEESWWWN"] and app.lawn.numbered_map() == map
}

test "the loads stay in their order" {
  var app = comparing(three_by_three, ["ESWNEESSWWNN"])
  headings: List<Text> = [
    "Load 1 of 2: cuts 3 squares, time 0:58",
    "Load 2 of 2: cuts 5 squares, time 1:05",
  ]

  expect load_headings(app) == headings
  _ = press(edit app, "r")
  expect routes_in(app) == ["SENWSSEENNWW"] and load_headings(app) == headings
}

test "a reversed route has its own scores" {
  var app = comparing(three_by_three, ["ESWNEWSSEENNWW"])
  expect line_with(press(edit app, ""), "> Route").starts_with("> Route 1 2:14 ")
  expect line_with(press(edit app, "r"), "> Route").starts_with("> Route 1 2:20 12 ")
  expect routes_in(app) == ["SENWEWEESSWWNN"]
  _ = press(edit app, "r")
  expect routes_in(app) == ["ESWNEWSSEENNWW"]
}

test "reversing can change which route is best, and one u undoes it" {
  var app = comparing(three_by_three, ["ESWNEESS", "SENWSSEE"], walk: "ESWNEESS")
  before = app.lawn
  expect press(edit app, "").count(" 1:08 ") == 2 and before.best() == 0

  screen = press(edit app, "r")
  expect routes_in(app) == ["SENWEESS", "SENWSSEE"]
  expect line_with(screen, "> Route").starts_with("> Route 1 1:11 ")
  expect screen.contains("Reversed Route 1. Route 2 is best")
  expect app.lawn.numbered_map().starts_with("Route 2, page 1")
  expect app.lawn.plan.walk.value == steps("ESWNEESS")

  _ = press(edit app, "u")
  expect app.lawn == before and app.lawn.numbered_map() == before.numbered_map()
}

test "r reverses whichever route is selected, and the screen still fits in 80 by 24" {
  var app = comparing(oblong, ["E", "EE", "EEE", "S", "SE", "SEE", "ESWN", "SEEE"])
  screen = press(edit app, "↓↓↓↓↓↓r")
  expect routes_in(app) == ["E", "EE", "EEE", "S", "SE", "SEE", "SENW", "SEEE"]
  expect line_with(screen, "> Route").starts_with("> Route 7 ")
  for text in ["[3 Compare]", "Reversed Route 7. Route 8 is best", "r reverse", "q quit"] {
    expect screen.contains(text)
  }
}

test "she's told if reversing makes no difference" {
  expect_refusal(
    comparing(oblong, [each("EEEWWW", "EES")]),
    "Reversing Route 1 makes no difference.",
  )
}

test "she's told which route the reverse is already kept as" {
  expect_refusal(
    comparing(oblong, ["EEESWWWN", "SEEENWWW"]),
    "The reverse of Route 1 is already kept as Route 2.",
  )
}

test "she's told if the route doesn't fit, and with no route r does nothing" {
  var app = comparing(drawn(["H..#", "...."], bag_size: 8), ["EEESWWWN"])
  expect_refusal(app, "Route 1 doesn't fit the grounds now, so it can't be reversed.")

  _ = press(edit app, "d")
  expect press(edit app, "r") == press(edit app, "3") and routes_in(app).is_empty()
  _ = press(edit app, "u")
  expect routes_in(app) == ["EEESWWWN"]
}

test "she's told if a slope forbids the reverse" {
  expect_refusal(
    comparing(drawn(["H>..", "...."]), ["EEESWWWN"]),
    "Route 1 can't be reversed: a slope forbids that direction.",
  )
}

test "she's told if the route is kept twice" {
  expect_refusal(
    comparing(oblong, ["EEESWWWN", "EEESWWWN"]),
    "Route 1 is also kept as Route 2. Delete one of them first.",
  )
}

test "a new lawn's suggestion has the same overview when it's reversed" {
  var app = App.new(Plan.starter())
  expect line_with(press(edit app, "2f\rk3"), "> Route").starts_with("> Route 1 7:12 ")
  overview = Printout.of(app.lawn.numbered_map()).whole_job.cells

  expect line_with(press(edit app, "r"), "> Route").starts_with("> Route 1 7:18 ")
  expect load_headings(app) == [
    "Load 1 of 3: cuts 60 squares, time 2:15",
    "Load 2 of 3: cuts 60 squares, time 2:48",
    "Load 3 of 3: cuts 39 squares, time 2:15",
  ]

  expect overview.size == 160 and Printout.of(app.lawn.numbered_map()).whole_job.cells == overview
}

// For each load, the squares that have an arrow or a star on its own map.
fn squares_by_load(app: App) -> List<Set<Square>> {
  Printout.of(app.lawn.numbered_map()).loads.map(load => {
    Set.of(load.cells.keys().filter(square => load.cells[square].bytes.any(c => "<>^v*".has(c))))
  })
}

// Returns whether r changed the route.
fn check_reversing(route: Route) -> Bool {
  var app = App.new(Plan { grounds: route.grounds, kept: [Frozen.of(route.steps())] })
  before = app
  screen = press(edit app, "3r")
  is_changed = app.lawn != before.lawn
  expect screen.contains("Reversed Route 1.") == is_changed
  expect (app.lawn.kept[0] is :fits(_)) == (before.lawn.kept[0] is :fits(_))
  if is_changed { expect squares_by_load(app) == squares_by_load(before) }

  _ = press(edit app, "r")
  expect app.lawn == before.lawn and app.lawn.numbered_map() == before.lawn.numbered_map()
  is_changed
}

test "on any slopes, the route still fits, its loads cut the same, and r twice is no change" (
  seed: u64,
) {
  for route in hilly_routes(seed) { _ = check_reversing(route) }
}

test "with no one-way slope, a route that sets off on a loop is always reversed" (seed: u64) {
  var rng = random.new(seed)
  var route = walked(drawn([".-..", "=H..", "|..#"], bag_size: 3 + rng.below(4)), "ESWN")
  for _ in 0..rng.below(80) {
    route.step(any_direction(edit rng)) catch _ {}
  }

  expect check_reversing(route)
}
