import json
import ./helpers { drawn }
import ./keyboard { app_on, press, shows_fact }

fn grounds_after(rows: [Str], keys: Str) -> Grounds {
  var app = app_on(drawn(rows))
  _ = press(edit app, keys)
  app.lawn.plan.grounds.value
}

test "each key paints the square under the cursor" {
  expect grounds_after(["H...#"], "→b→p→x→g→s\r") == drawn(["H#= .-"])
}

test "a marked rectangle is painted at once, and Esc drops the mark" {
  expect grounds_after(["H..", "...", "..."], "→↓ →↓b") == drawn(["H..", ".##", ".##"])
  expect grounds_after(["H.."], "→ →\x1bb") == drawn(["H.#"])
}

test "the arrows choose what a slope forbids" {
  expect grounds_after(["H.."], "→s↑↓←\r→s\r") == drawn(["H>>"])
  expect grounds_after(["H."], "→s\x1b") == drawn(["H."])
}

test "the heap can be moved, but not painted over" {
  var app = app_on(drawn(["H."]))
  expect press(edit app, "b").contains("That's the heap")
  expect grounds_after(["H."], "→h") == drawn([".H"])
}

// The rows of the map in lawn.json, once she has pressed these keys.
fn saved_rows_after(rows: [Str], keys: Str) -> List<Text> {
  var app = app_on(drawn(rows, bag_size: 10))
  _ = press(edit app, keys)
  json.parse(app.lawn.plan.encode()).at("map").decode<List<Text>>()
}

test "the heap leaves a slope, a path and a bed as they were" {
  expect saved_rows_after(["H-=#.", "....."], "→h→h→h→h") == [".5=#H", "....."]
}

test "the heap leaves no grass outside the grounds" {
  expect saved_rows_after(["H.."], "←h→h") == ["H.."]
}

test "a rectangle paints or erases the ground under the heap" {
  expect saved_rows_after([".H.", "..."], "← →→s\r↓h") == ["555", "..H"]
  expect saved_rows_after([".H.", "..."], "← →→x↓h") == ["..H"]
}

test "undo brings back what was under the heap" {
  expect saved_rows_after(["H-."], "→h →bu←←h") == ["H5."]
  expect saved_rows_after(["H-."], "→h→hu←←h") == ["H5."]
}

test "the bag can be resized, but not to nothing" {
  var app = app_on(drawn(["H."], bag_size: 1))
  expect shows_fact(press(edit app, ">>++-<"), "Bag holds", "12 squares")
  expect press(edit app, "<<").contains("A bag can't hold -8 squares.")
  expect not press(edit app, "→").contains("can't")
}

test "undo takes back one change at a time" {
  expect grounds_after(["H.."], "→bb→bu") == drawn(["H#."])
  expect grounds_after(["H.."], "→bb→buu") == drawn(["H.."])
  var app = app_on(drawn(["H"]))
  expect press(edit app, "u").contains("nothing to undo")
}

test "grass that can't be reached shows up as it's drawn" {
  var app = app_on(drawn(["H.-.."]))
  screen = press(edit app, "→→→b")
  expect screen.contains(`1 HH""·↔[]xx`) and shows_fact(screen, "Out of reach", "1")
  expect press(edit app, "→").contains("Out of reach: no way in")
}
