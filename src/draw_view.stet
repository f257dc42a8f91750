// The screen for drawing the grounds.
import extra/term_ui as ui
import extra/tui { Style }
import ./app { App }
import ./grounds { Forbidden, Grounds }
import ./map_view { Cell }
import ./square { Direction, Square }
import ./widgets { blank_line, fact, legend, pressed_arrow }

pub const keys: List<(Str, Str)> = [
  ("arrows", "move"),
  ("space", "mark a corner"),
  ("g", "grass"),
  ("b", "bed"),
  ("s", "slope"),
  ("p", "path"),
  ("h", "heap"),
  ("x", "erase"),
  ("+/-", "bag by 1"),
  (">/<", "by 10"),
]

pub fn show(edit app: App) {
  widgets.map_and_facts(
    app.lawn.plan.grounds.bounds(),
    app.cursor,
    square => cell_at(app, square),
    () => facts(app),
  )

  if pressed_arrow() is some(direction) { app.move_cursor(direction) }
  if ui.is_pressed(:char(' ')) { app.toggle_corner() }
  if ui.is_pressed(:escape) { app.corner = none }
  if ui.is_pressed(:char('g')) { app.paint(:grass) }
  if ui.is_pressed(:char('b')) { app.paint(:bed) }
  if ui.is_pressed(:char('p')) { app.paint(:path) }
  if ui.is_pressed(:char('x')) { app.paint(none) }
  if ui.is_pressed(:char('s')) { app.is_choosing_slope = true }
  if ui.is_pressed(:char('h')) { app.move_heap() }
  for (key, change) in [('+', 1), ('-', -1), ('>', 10), ('<', -10)] {
    if ui.is_pressed(:char(key)) { app.resize_bag(change) }
  }

  if app.is_choosing_slope { slope_dialog(edit app) }
}

fn cell_at(app: App, square: Square) -> Cell {
  var cell = map_view.ground_cell(app.lawn.plan.grounds, app.lawn.reach, square)
  if square == app.cursor {
    cell.style = Style { color: :black, background: :white, bold: true }
    cell.marks = "[]"
  } else if app.selection().has(square) {
    cell.style.reverse = true
  }

  cell
}

fn facts(app: App) {
  drawn = app.lawn.plan.grounds
  fact("Squares of grass", "{drawn.grass_count()}")
  fact("Out of reach", "{app.lawn.reach.out_of_reach_count()}")
  fact("Bag holds", drawn.bag_size.with_noun("square", "squares"))
  blank_line()
  legend(map_view.grass, "grass")
  legend(map_view.slope(app.slope), "slope, ways allowed")
  legend(map_view.bed, "bed")
  legend(map_view.path, "path")
  legend(map_view.heap, "compost heap")
  legend(map_view.out_of_reach, "out of reach")
  blank_line()

  bounds = drawn.bounds()
  if app.corner is not none {
    area = app.selection()
    ui.label("Marked: {area.right - area.left + 1} by {area.bottom - area.top + 1}")
  }

  if bounds.has(app.cursor) { ui.label("At {bounds.name_of(app.cursor)}") }
  ui.text(describe(drawn, app.cursor))
  if app.lawn.reach.reason(app.cursor) is some(reason) { ui.text("Out of reach: {reason.text}") }
}

fn describe(drawn: Grounds, square: Square) -> Text {
  if square == drawn.heap { return "The compost heap" }
  match drawn.squares.get(square) else return "Outside the grounds" {
    :grass => "Grass"
    :bed => "A bed"
    :path => "A path"
    :slope(forbidden) => "A slope that forbids {forbidden_names(forbidden)}"
  }
}

fn forbidden_names(forbidden: Forbidden) -> Text {
  names = forbidden.directions().map(direction => direction.name)
  if names.is_empty() { "nothing" } else { names.join(", ") }
}

fn slope_dialog(edit app: App) {
  ui.dialog("slope", "Which ways may this slope be crossed?", width: :fixed(44), () => {
    for direction in Direction.all {
      is_forbidden = app.slope.has(direction)
      ui.label(
        "Going {direction.name.pad_end(5)}  {if is_forbidden { "forbidden" } else { "allowed" }}",
        style: Style { color: if is_forbidden { :red } else { :green } },
      )
    }

    blank_line()
    widgets.key_list([("arrows", "switch"), ("enter", "draw it"), ("esc", "cancel")])
    if pressed_arrow() is some(direction) { app.slope.toggle(direction) }
    if ui.is_pressed(:enter) { app.paint_slope() }
    if ui.is_pressed(:escape) { app.is_choosing_slope = false }
  })
}
