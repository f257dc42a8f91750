import ./test_helpers/keyboard { app_on, press, shows_fact }
import ./test_helpers/lawns { drawn, steps }

test "walking cuts the grass, fills the bag and counts the turns" {
  var app = app_on(drawn(["H...", "....", "...."], bag_size: 9))
  screen = press(edit app, "2→→→↓←→")
  expect screen.contains("1 HH────┐ ") and screen.contains(`2 """"╶─@>`)
  expect shows_fact(screen, "Bag", "5 of 9") and shows_fact(screen, "Turns", "4")
  expect shows_fact(screen, "Repeated squares", "1") and shows_fact(screen, "Still to cut", "6")
}

test "a strip that's left behind is marked and counted" {
  var app = app_on(drawn(["H...", "....", "...."]))
  screen = press(edit app, "2→ ↓↓← ")
  expect screen.contains("2 !!!!!!│") and shows_fact(screen, "Strips left behind", "1")
}

test "a slope that's left behind looks different without color" {
  var app = app_on(drawn(["H...", ".-..", "....", "-..."]))
  screen = press(edit app, "2→ ↓↓← ")
  expect screen.contains("2 !!!↔!!│") and screen.contains("4 !↔!!")
  expect press(edit app, "n").contains(`2 ""·↔""`)
}

test "a step that's refused says why" {
  (row, reason) = each(
    ("H.", "it would leave the grounds"),
    ("H.#", "it would run into a bed"),
    ("H.|", "a slope forbids that direction"),
    ("H..", "the bag is full"),
  )
  var app = app_on(drawn([row], bag_size: 1))
  expect press(edit app, "2→→").contains("The mower can't go east: {reason}.")
  expect app.lawn.plan.walk.value == steps("E")
}

test "the mower won't walk into a trap" {
  var app = app_on(drawn(["H.>."]))
  expect press(edit app, "2→→").contains("no way back to the heap")
  expect press(edit app, "u→ ").contains("no way back to the heap")
}

test "space mows on until the grass ends, the bag fills or there'd be no way back" {
  var app = app_on(drawn([each("H...=.", "H.....", "H...>.")], bag_size: 3))
  expect press(edit app, "2 ").contains("Set off with an arrow")
  _ = press(edit app, "→ ")
  expect app.lawn.plan.walk.value == steps("EEE")
}

test "a full bag is pointed out, and space can't mow on with it" {
  var app = app_on(drawn(["H...", "...."], bag_size: 2))
  screen = press(edit app, "2→→")
  expect shows_fact(screen, "Bag is full", "2 of 2") and shows_fact(screen, "Still to cut", "5")
  expect shows_fact(screen, "Strips left behind", "1")
  expect press(edit app, " ").contains("The mower can't go east: the bag is full.")
}

test "h goes and empties the bag, and can be undone as one move" {
  var app = app_on(drawn(["H..."]))
  screen = press(edit app, "2→→h")
  expect shows_fact(screen, "Bag", "0 of 100") and shows_fact(screen, "Trips to empty", "1")
  expect shows_fact(press(edit app, "u"), "Bag", "2 of 100")
}

test "a walk that's lost to a new route or a new bed comes back with undo" {
  var app = app_on(drawn(["H..."]))
  _ = press(edit app, "2→→→n")
  expect app.lawn.plan.walk.is_empty()
  expect press(edit app, "u1→→b").contains("cut back") and app.lawn.plan.walk.value == steps("E")
  expect press(edit app, "2u").contains("[1 Draw]") and app.lawn.plan.walk.value == steps("EEE")
}
