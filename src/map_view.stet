// Draws the grounds. A square is two characters wide, which makes it look about square, and every
// kind has marks of its own, so the map can be read without color.
import extra/tui { Frame, Style }
import ./fit { Walk }
import ./grounds { Forbidden, Grounds }
import ./reach { Reach }
import ./score
import ./square { Area, Direction, Square }
import ./track { Marks }

pub data Cell { marks: Text, style: Style = Style {} }

const grass_style = Style { color: :numbered(70), background: :numbered(22) }
const slope_style = Style { color: :numbered(230), background: :numbered(58) }
const out_of_reach_style = Style { color: :numbered(217), background: :numbered(88) }

pub const grass = Cell { marks: `""`, style: grass_style }

pub const bed = Cell {
  marks: "##",
  style: Style { color: :numbered(175), background: :numbered(53) },
}

pub const path = Cell {
  marks: "::",
  style: Style { color: :numbered(246), background: :numbered(239) },
}

pub const heap = Cell {
  marks: "HH",
  style: Style { color: :numbered(16), background: :numbered(179), bold: true },
}

pub const out_of_reach = Cell { marks: "xx", style: out_of_reach_style }

// A slope shows the ways that it may be crossed.
pub fn slope(forbidden: Forbidden) -> Cell {
  vertical = allowed_arrow(forbidden.north, forbidden.south, ["↕", "↑", "↓"])
  horizontal = allowed_arrow(forbidden.west, forbidden.east, ["↔", "←", "→"])
  Cell { marks: "{vertical}{horizontal}", style: slope_style }
}

fn allowed_arrow(forbids_first: Bool, forbids_second: Bool, arrows: [Str; 3]) -> Str {
  match (forbids_first, forbids_second) {
    (false, false) => arrows[0]
    (false, true) => arrows[1]
    (true, false) => arrows[2]
    (true, true) => "·"
  }
}

// These are indexed by the directions that are allowed, with a bit for each.
const narrow_arrows = "·↑→↗↓↕↘├←↖↔┴↙┤┬┼".char_list()

// A slope that's out of reach or left behind has half of that cell, and then the ways allowed.
fn flagged_slope(flag: Cell, forbidden: Forbidden) -> Cell {
  allowed = Direction.all.sum(way => if forbidden.has(way) { 0 } else { 1 << Int(way) })
  Cell { ..flag, marks: "{flag.marks.first_bytes(1)}{narrow_arrows[allowed]}" }
}

// A square as it's drawn, before any mowing.
pub fn ground_cell(drawn: Grounds, reach: Reach, square: Square) -> Cell {
  if square == drawn.heap { return heap }
  is_out_of_reach = reach.reason(square) is not none
  match drawn.squares.get(square) else return Cell { marks: "  " } {
    :grass => if is_out_of_reach { out_of_reach } else { grass }
    :slope(forbidden) => if is_out_of_reach {
      flagged_slope(out_of_reach, forbidden)
    } else {
      slope(forbidden)
    }
    :bed => bed
    :path => path
  }
}

pub const cut = Cell {
  marks: "──",
  style: Style { color: :numbered(22), background: :numbered(114) },
}

pub const repeated = Cell {
  marks: "━━",
  style: Style { color: :numbered(166), background: :numbered(114) },
}

pub const left_behind = Cell {
  marks: "!!",
  style: Style { color: :numbered(226), background: :numbered(22), bold: true },
}

const cut_slope_background: tui.Color = :numbered(143)
const mower_style = Style { color: :numbered(231), background: :numbered(160), bold: true }

table mower_marks(heading: Direction?) -> Str {
  :north => "@^"
  :east  => "@>"
  :south => "@v"
  :west  => "<@"
  none   => "@ "
}

// A square after a walk, with the mower's track on it.
pub fn walk_cell(walk: Walk, reach: Reach, square: Square) -> Cell {
  route = walk.route
  if square == route.at {
    return Cell { marks: mower_marks(route.heading), style: mower_style }
  }

  var cell = ground_cell(route.grounds, reach, square)
  if square == route.grounds.heap { return cell }
  ground = route.grounds.squares.get(square)
  if walk.track.marks.get(square) is some(marks) {
    is_repeated = marks.passes > 1 and route.cut.has(square)
    cell.marks = track_marks(marks, is_repeated)
    if route.cut.has(square) {
      cell.style = if is_repeated { repeated.style } else { cut.style }
    }

    if ground is some(:slope(_)) { cell.style.background = cut_slope_background }
  } else if score.is_left_behind(route, reach, square) {
    cell = if ground is some(:slope(forbidden)) {
      flagged_slope(left_behind, forbidden)
    } else {
      left_behind
    }
  }

  cell
}

// These are indexed by a square's sides, with a bit for each direction.
const thin_lines = " ╵╶└╷│┌├╴┘─┴┐┤┬┼".char_list()
const thick_lines = " ╹╺┗╻┃┏┣╸┛━┻┓┫┳╋".char_list()

fn track_marks(marks: Marks, is_repeated: Bool) -> Text {
  lines = if is_repeated { thick_lines } else { thin_lines }
  joint = lines[Direction.all.sum(side => if marks.has_side(side) { 1 << Int(side) } else { 0 })]
  onward = if not marks.has_side(:east) { ' ' } else if is_repeated { '━' } else { '─' }
  "{joint}{onward}"
}

// Draws as much of the map as fits, with `focus` in sight, and numbers its columns and rows.
pub fn draw(edit frame: Frame, bounds: Area, focus: Square, cell_at: fn(Square) -> Cell) {
  margin = "{bounds.row_of(Square { x: 0, y: bounds.bottom })}".size + 1
  columns = (frame.columns - margin) / 2
  rows = frame.rows - 1
  shown = bounds.including(focus)
  left = first_in_sight(shown.left, shown.right, focus.x, columns)
  top = first_in_sight(shown.top, shown.bottom, focus.y, rows)

  for column in 0..columns {
    square = Square { x: left + column, y: bounds.top }
    number = bounds.column_of(square)
    if bounds.has(square) and (number == 1 or number % 5 == 0) {
      put_number(edit frame, margin + 2 * column, 0, "{number}")
    }
  }

  for row in 0..rows {
    square = Square { x: bounds.left, y: top + row }
    if bounds.has(square) {
      put_number(edit frame, 0, row + 1, "{bounds.row_of(square)}".pad_start(margin - 1))
    }

    for column in 0..columns {
      cell = cell_at(Square { x: left + column, y: top + row })
      frame.put(margin + 2 * column, row + 1, cell.marks, cell.style)
    }
  }
}

// Part of a number would be a wrong one, so one that doesn't fit is left out.
fn put_number(edit frame: Frame, column: Int, row: Int, number: Str) {
  if column + number.size <= frame.columns { frame.put(column, row, number, Style { dim: true }) }
}

// Keeps `focus` in the middle, except that it doesn't scroll past `first` or `last`.
fn first_in_sight(first: Int, last: Int, focus: Int, room: Int) -> Int {
  max(first, min(focus - room / 2, last + 1 - room))
}

test "the map scrolls only if it doesn't fit" {
  expect first_in_sight(0, 9, 9, 10) == 0
  expect first_in_sight(0, 99, 3, 10) == 0 and first_in_sight(0, 99, 50, 10) == 45
  expect first_in_sight(0, 99, 99, 10) == 90
}
