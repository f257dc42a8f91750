import json
import random
import ./grounds { Ground }
import ./plan { Plan }
import ./square { Area }
import ./test_helpers/keyboard { app_on, press, shows_fact }
import ./test_helpers/lawns { at, drawn }

fn grounds_after(rows: [Str], keys: Str) -> Grounds {
  var app = app_on(drawn(rows))
  _ = press(edit app, keys)
  app.lawn.plan.grounds.value
}

test "each key paints the square under the cursor" {
  expect grounds_after(["H...#"], "→b→p→x→g→s\r") == drawn(["H#= .-"])
}

test "a marked rectangle is painted at once, and Esc drops the mark" {
  expect grounds_after(["H..", "...", "..."], "→↓ →↓b") == drawn(["H..", ".##", ".##"])
  expect grounds_after(["H.."], "→ →\x1bb") == drawn(["H.#"])
}

test "the arrows choose what a slope forbids" {
  expect grounds_after(["H.."], "→s↑↓←\r→s\r") == drawn(["H>>"])
  expect grounds_after(["H."], "→s\x1b") == drawn(["H."])
}

test "the heap can be moved, but not painted over" {
  var app = app_on(drawn(["H."]))
  expect press(edit app, "b").contains("That's the heap")
  expect grounds_after(["H."], "→h") == drawn([".H"])
}

// The rows of the map in lawn.json, once she has pressed these keys.
fn saved_rows_after(rows: [Str], keys: Str) -> List<Text> {
  var app = app_on(drawn(rows, bag_size: 10))
  _ = press(edit app, keys)
  json.parse(app.lawn.plan.encode()).at("map").decode<List<Text>>()
}

test "the heap leaves a slope, a path and a bed as they were" {
  expect saved_rows_after(["H-=#.", "....."], "→h→h→h→h") == [".5=#H", "....."]
}

test "the heap leaves no grass outside the grounds" {
  expect saved_rows_after(["H.."], "←h→h") == ["H.."]
}

test "a rectangle paints or erases the ground under the heap" {
  expect saved_rows_after([".H.", "..."], "← →→s\r↓h") == ["555", "..H"]
  expect saved_rows_after([".H.", "..."], "← →→x↓h") == ["..H"]
}

test "undo brings back what was under the heap" {
  expect saved_rows_after(["H-."], "→h →bu←←h") == ["H5."]
  expect saved_rows_after(["H-."], "→h→hu←←h") == ["H5."]
}

// A plain model of the grounds: the heap lies on top, and is no part of what's painted.
data Layers { ground: Map<Square, Ground>, heap: Square }

fn Layers.paint(edit self, area: Area, ground: Ground?) {
  @ground.retain((square, _) => not area.has(square))
  chosen = ground else return
  for y in area.top..=area.bottom {
    for x in area.left..=area.right { @ground[at(x, y)] = chosen }
  }
}

fn arrows(from: Square, to: Square) -> Text {
  (if to.x < from.x { "←" } else { "→" }).repeat((to.x - from.x).abs())
    + (if to.y < from.y { "↑" } else { "↓" }).repeat((to.y - from.y).abs())
}

const brushes: List<(Text, Ground?)> = [
  ("g", :grass),
  ("b", :bed),
  ("p", :path),
  ("s\r", :slope(Forbidden { north: true, south: true })),
  ("x", none),
]

test "the ground is what she has painted, wherever the heap has been" (seed: u64) {
  var rng = random.new(seed)
  var app = app_on(drawn(["H>", "#="]))
  var model = Layers { ground: app.lawn.plan.grounds.squares, heap: at(0, 0) }
  model.ground[model.heap] = :grass
  var cursor = model.heap, history = List<Layers>()
  for _ in 0..40 {
    before = model
    target = at(rng.below(4) - 1, rng.below(3) - 1)
    match rng.below(8) {
      0 => {
        app = App.new(Plan.decode(app.lawn.plan.encode()))
        cursor = model.heap
        history.clear()
      }
      1 => {
        _ = press(edit app, "u")
        if history.pop() is some(earlier) { model = earlier }
      }
      2..=4 => {
        _ = press(edit app, "{arrows(cursor, target)}h")
        cursor = target
        model.heap = target
        if model != before { history.push(before) }
      }
      else => {
        (key, ground) = brushes[rng.below(brushes.size)]
        _ = press(edit app, " {arrows(cursor, target)}{key}")
        if cursor != model.heap or target != model.heap {
          model.paint(Area.between(cursor, target), ground)
        }

        cursor = target
        if model != before { history.push(before) }
      }
    }

    // Reopening can move every square, so they're matched by where they lie from the heap.
    shown = app.lawn.plan.grounds
    for y in -1..=1 {
      for x in -1..=2 {
        expect shown.squares.get(
          at(x - model.heap.x + shown.heap.x, y - model.heap.y + shown.heap.y)
        ) == if at(x, y) == model.heap { :path } else { model.ground.get(at(x, y)) }
      }
    }
  }
}

test "the bag can be resized, but not to nothing" {
  var app = app_on(drawn(["H."], bag_size: 1))
  expect shows_fact(press(edit app, ">>++-<"), "Bag holds", "12 squares")
  expect press(edit app, "<<").contains("A bag can't hold -8 squares.")
  expect not press(edit app, "→").contains("can't")
}

test "undo takes back one change at a time" {
  expect grounds_after(["H.."], "→bb→bu") == drawn(["H#."])
  expect grounds_after(["H.."], "→bb→buu") == drawn(["H.."])
  var app = app_on(drawn(["H"]))
  expect press(edit app, "u").contains("nothing to undo")
}

test "grass that can't be reached shows up as it's drawn" {
  var app = app_on(drawn(["H.-.."]))
  screen = press(edit app, "→→→b")
  expect screen.contains(`1 HH""·↔[]xx`) and shows_fact(screen, "Out of reach", "1")
  expect press(edit app, "→").contains("Out of reach: no way in")
}

test "a slope that's out of reach looks different without color" {
  var app = app_on(drawn(["H.-#-#", "....##"], bag_size: 10))
  expect press(edit app, "").contains(`1 []""·↔##x↔##`)
  expect press(edit app, "2").contains(`1 @ ""·↔##x↔##`)
}

// The text to the right of the map, with its wrapped lines joined up.
fn facts_on(screen: Str) -> Text {
  var facts = ""
  for line in screen.lines() {
    for column, mark in line.char_list() {
      if column >= 55 { facts.push_char(mark) }
    }

    facts.push(' ')
  }

  facts.words().list().join(" ")
}

test "the square under the cursor is described, even outside the grounds" {
  var app = App.new(Plan.decode(`{"bag_size": 8, "map": ["H0f.", "...."]}`))
  expect facts_on(press(edit app, "→")).contains("A slope that forbids nothing")
  expect facts_on(press(edit app, "→"))
    .contains("A slope that forbids north, east, south, west Out of reach: no way in")

  outside = facts_on(press(edit app, " →→↓"))
  expect outside.contains("Marked: 3 by 2") and outside.contains("Outside the grounds")
  expect not outside.contains("column") and not outside.contains("row")
}
