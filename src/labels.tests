// Nothing on a screen is cut short.
import random
import extra/tui { Frame }
import ./folder { NotSaved }
import ./map_view { Cell }
import ./saver { Warnings }
import ./score { Measure }
import ./square { Area }
import ./test_helpers/keyboard { any_move, app_on, press }
import ./test_helpers/lawns { any_direction, at, drawn }

test "a route that's both best and partial has both marks" {
  var app = app_on(drawn(["H..", "...", "..."], bag_size: 5))
  screen = press(edit app, "2→↓←↑→→↓↓k3")
  expect screen.lines().any(line => line.contains("Route 1") and line.ends_with("best partial"))
}

// The numbers in a line, each with the position of its first digit.
fn numbers_in(line: Str) -> List<(Int, Int)> {
  var numbers = List<(Int, Int)>(), start = 0
  for word in line.split(' ') {
    if word.to_int() is some(number) { numbers.push((start, number)) }
    start += word.size + 1
  }

  numbers
}

test "the ruler has no wrong number as the cursor crosses a lawn of 120 columns" {
  rows: List<Text> = ["H{".".repeat(119)}"] + List.filled(7, ".".repeat(120))
  var app = app_on(drawn(rows.map(row => row[..])))
  for column in 2..=120 {
    lines = press(edit app, "→").lines().map(line => copy line.first_bytes(55))
    cursor = lines[2].find('[') else panic("the cursor is in sight")
    ruler = numbers_in(lines[1])
    for (start, number) in ruler { expect number == column + (start - cursor) / 2 }
    if column == 120 { expect ruler.last()?.1 is 115 | 120 }
  }
}

// Every screen's map is drawn by this function. The square in focus is shown as [].
fn map_lines(size: (Int, Int), side: Int, column: Int, row: Int) -> List<Text> {
  var frame = Frame.new(size)
  focus = at(column - 1, row - 1)
  map_view.draw(edit frame, Area.between(at(0, 0), at(side - 1, side - 1)), focus, square => {
    Cell { marks: if square == focus { "[]" } else { ".." } }
  })

  frame.text().lines().map(line => copy line)
}

test "at any size, and wherever the map is scrolled to, a ruler's numbers are right" (seed: u64) {
  var rng = random.new(seed)
  side = [9, 12, 120, 1200][rng.below(4)]
  (column, row) = (1 + rng.below(side), 1 + rng.below(side))
  wide = map_lines((80, 6), side, column, row)
  focus_line = wide.find_where(line => line.contains("[")) else panic("the focus is in sight")
  for width in 0..=80 {
    lines = map_lines((width, 6), side, column, row)
    for y, line in lines {
      for (start, number) in numbers_in(line) {
        if y == 0 {
          focus_start = lines[focus_line].find('[') else panic("a column is in sight")
          expect number == column + (start - focus_start) / 2
        } else {
          expect number == row + y - focus_line
        }
      }
    }
  }
}

// The widgets end whatever has no room with an ellipsis.
test "whatever she does, nothing is cut short at 80 by 24, even above warnings" (seed: u64) {
  var rng = random.new(seed)
  var app = app_on(drawn(["..>.", ".H#.", "..<."], bag_size: 3))
  var warnings = Warnings {}
  if rng.below(2) == 0 {
    warnings.has_replaced_link = true
    warnings.not_saved = NotSaved { cause: :changed_elsewhere, may_leave_old_map: true }
  }

  app.change_measure(rng.below(Measure.all.size))

  // With more than six routes the list scrolls, and has less room.
  for _ in 0..rng.below(25) {
    for _ in 0..3 { app.step(any_direction(edit rng)) }
    app.keep()
    app.start_over()
  }

  for _ in 0..20 {
    expect not press(edit app, any_move(edit rng), warnings: warnings).contains("…")
  }
}
