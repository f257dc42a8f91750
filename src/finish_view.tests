import ./test_helpers/keyboard { app_on, press, shows_fact }
import ./test_helpers/lawns { drawn, steps }

test "a suggestion shows its patches, and changes nothing until it's taken" {
  var app = app_on(drawn(["H....", "=...."]))
  screen = press(edit app, "2→f")
  expect screen.contains("1 HH@>A>A>A>") and screen.contains("2 ::A<A<A<A<")
  expect shows_fact(screen, "Turns", "3")
  expect not press(edit app, "\x1b").contains("Suggested")
    and app.lawn.plan.walk.value == steps("E")

  expect shows_fact(press(edit app, "f\r"), "Still to cut", "0")
  expect app.lawn.plan.walk.value == steps("EEEESWWWWN")
  expect press(edit app, "f").contains("already finished")
  _ = press(edit app, "u")
  expect app.lawn.plan.walk.value == steps("E")
}

test "the patches' letters start again after Z" {
  (path, beds) = ("=".repeat(14), ".#".repeat(7))
  rows: List<Text> = ["H{"=".repeat(13)}", beds, path, beds, path, beds, path, beds]
  var app = app_on(drawn(rows.map(row => row[..]), bag_size: 60))
  screen = press(edit app, "2f")
  expect shows_fact(screen, "Patches", "28") and shows_fact(screen, "Time", "3:50")
  expect screen.contains("8 D*##B*##K*##A*##R*##Z*##Y*##")
}

test "a suggestion can be followed a stretch at a time" {
  var app = app_on(drawn(["H....", "=...."]))
  expect press(edit app, "2f ").contains("Suggested") and app.lawn.plan.walk.value == steps("EEEE")
  _ = press(edit app, " ")
  expect app.lawn.plan.walk.value == steps("EEEESWWW")
  expect not press(edit app, " ").contains("Suggested") and app.lawn.walk.route.is_at_heap()
}

test "a suggestion is dropped if the grounds or the walk change under it" {
  var app = app_on(drawn(["H....", "=...."]))
  expect not press(edit app, each("2f1→b2", "2f u")).contains("Suggested")
}

test "a suggestion lists what it can't reach, and why" {
  var app = app_on(drawn(["H.#..", ".v###", "#.#"]))
  screen = press(edit app, "2f")
  expect screen.contains("Row 1, columns 4 to 5: no way in")
  expect screen.contains("Row 3, column 2: no way back to the heap")
  expect shows_fact(press(edit app, "\r"), "Out of reach", "3") and app.suggestion is not none
  expect press(edit app, "\rl").contains("Row 1, columns 4 to 5")
}

test "a long list scrolls" {
  var app = app_on(drawn(["H#"] + List.filled(30, "#.")))
  expect not press(edit app, "l").contains("Row 31,")
  expect press(edit app, "↓".repeat(30)).contains("Row 31,")
}
