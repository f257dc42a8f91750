// Nothing on a screen is cut short.
import ./helpers { drawn }
import ./keyboard { app_on, press }

test "a route that's both best and partial has both marks" {
  var app = app_on(drawn(["H..", "...", "..."], bag_size: 5))
  screen = press(edit app, "2→↓←↑→→↓↓k3")
  expect screen.lines().any(line => line.contains("Route 1") and line.ends_with("best partial"))
}

// The numbers in a line, each with the position of its first digit.
fn numbers_in(line: Str) -> List<(Int, Int)> {
  var numbers = List<(Int, Int)>(), at = 0
  for word in line.split(' ') {
    if word.to_int() is some(number) { numbers.push((at, number)) }
    at += word.size + 1
  }

  numbers
}

test "the ruler has no wrong number as the cursor crosses a lawn of 120 columns" {
  rows: List<Text> = ["H{".".repeat(119)}"] + List.filled(7, ".".repeat(120))
  var app = app_on(drawn(rows.map(row => row[..])))
  for column in 2..=120 {
    lines = press(edit app, "→").lines().map(line => copy line.first_bytes(55))
    cursor = lines[2].find('[') else panic("the cursor is in sight")
    ruler = numbers_in(lines[1])
    for (at, number) in ruler { expect number == column + (at - cursor) / 2 }
    if column == 120 { expect ruler.last()?.1 is 115 | 120 }
  }
}
