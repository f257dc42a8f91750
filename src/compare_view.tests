import ./test_helpers/keyboard { app_on, line_with, press }
import ./test_helpers/lawns { drawn, steps }

// Route 1 goes round by the path. Route 2 goes through the heap, which makes one more trip.
fn with_two_routes() -> App {
  var app = app_on(drawn([".H.", "==="]))
  _ = press(edit app, "2←↓→→↑←k" + "n←→→←k")
  app
}

test "kept routes are compared, and the measure decides which is best" {
  var app = app_on(drawn(["H..", "..."]))
  _ = press(edit app, "2→↓↑→↓←←↑k" + "n→←→→↓←←↑k" + "n→→k")
  screen = press(edit app, "3")
  expect line_with(screen, "Route 1") == "Route 1 1:14 7 2 1 0 best"
  expect line_with(screen, "Route 2") == "Route 2 1:59 7 1 2 0"
  expect line_with(screen, "Route 3") == "> Route 3 0:02 0 0 0 3 partial"

  expect press(edit app, "→→").contains("Route 2 is best")
  expect app.lawn.numbered_map()
    .starts_with("Route 2, page 1 of 1\n\nRoute 2, chosen for the least repeated ground")
  expect press(edit app, "←←←").contains("[Trips]") and app.lawn.best() == 0
}

test "an empty route isn't kept, and nor is the same one twice" {
  var app = app_on(drawn(["H."]))
  expect press(edit app, "2k").contains("no route to keep")
  expect press(edit app, "→kk").contains("already kept as Route 1") and app.lawn.kept.size == 1
}

test "a kept route can be opened, deleted and brought back" {
  var app = with_two_routes()
  expect press(edit app, "3↑\r").contains("[2 Walk]")
    and app.lawn.plan.walk.value == steps("WSEENW")
  _ = press(edit app, "3d")
  expect app.lawn.plan.kept.map(kept => kept.value) == [steps("WEEW")]
  expect press(edit app, "dd\r").contains("No route is kept")
  _ = press(edit app, "uu")
  expect app.lawn.kept.size == 2
}

test "a route that a new slope spoils is kept, but can't be the best" {
  var app = with_two_routes()
  expect app.lawn.best() == 0
  expect press(edit app, "1→s\r").contains("A kept route no longer fits.")
  expect press(edit app, "3").contains("doesn't fit now: a slope forbids that direction")
  expect app.lawn.best() == 1
}

test "she's told of a spoiled route, even if the same change mends another" {
  var app = app_on(drawn([".H.."]))
  _ = press(edit app, "1→h2←←→→kn" + "1←h2→→←←kn")
  expect press(edit app, "1→h").contains("A kept route no longer fits.")
}

test "she's told that a route has moved with the heap, even though it still fits" {
  var app = app_on(drawn(["H....", "....."], bag_size: 10))
  expect not press(edit app, "→h←h").contains("moved with the heap")
  _ = press(edit app, "2→→↓←←↑kn")
  screen = press(edit app, "1→h")
  expect screen.contains("Routes moved with the heap.") and not screen.contains("no longer fits")
  expect app.lawn.plan.kept[0].value == steps("EESWWN") and app.lawn.best() == 0
  expect press(edit app, "u").contains("Routes moved with the heap.")
}

test "she's told that routes moved with the heap, along with the other warnings" {
  var app = app_on(drawn(["H."]))
  screen = press(edit app, "2→k1→h")
  expect screen.words()
    .list()
    .join(" ")
    .contains(
      "Routes moved with the heap. A kept route no longer fits. Your walk was cut back to what fits."
    )
}

test "she's told if only part of a route can be opened" {
  var app = app_on(drawn(["H..."]))
  _ = press(edit app, "2→→→kn" + "1→→b")
  expect press(edit app, "3\r").contains("cut back") and app.lawn.plan.walk.value == steps("E")
}

test "p turns the paper, even with no route, and u turns it back" {
  var app = app_on(drawn(["H."]))
  expect press(edit app, "3").contains("Paper: upright, 1 page")
  expect press(edit app, "p").contains("Paper: sideways")
  expect press(edit app, "p").contains("Paper: upright")
  expect press(edit app, "1u").contains("Paper: sideways")
}

test "the pages are counted again when the paper turns" {
  rows = "H{" .".repeat(14)}"
  var app = app_on(drawn(rows.words().list()))
  expect press(edit app, "2f\rk3").contains("Paper: upright, 1 page")
  expect press(edit app, "p").contains("Paper: sideways, 2 pages")
}
