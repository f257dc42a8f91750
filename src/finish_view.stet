// The screen that shows a suggested finish, until it's taken or dropped.
import extra/term_ui as ui
import extra/tui { Color, Style }
import ./app { App }
import ./lawn { Lawn }
import ./map_view { Cell }
import ./square { Square }
import ./stretches { arrow }
import ./suggestion { Planned, Suggestion }
import ./widgets { blank_line, fact, legend, pressed_arrow }

pub const keys: List<(Str, Str)> = [
  ("enter", "take it all"),
  ("space", "next stretch"),
  ("arrows", "look around"),
  ("esc", "drop it"),
]

const patch_colors: List<Color> = [
  :numbered(24),
  :numbered(94),
  :numbered(30),
  :numbered(60),
  :numbered(64),
]

pub fn show(edit app: App, suggestion: Suggestion) {
  widgets.map_and_facts(
    app.lawn.plan.grounds.bounds(),
    app.cursor,
    square => cell_at(app, suggestion, square),
    () => facts(app.lawn, suggestion),
  )

  if pressed_arrow() is some(direction) { app.move_cursor(direction) }
  if ui.is_pressed(:enter) { app.take_suggestion() }
  if ui.is_pressed(:char(' ')) { app.take_next_stretch() }
  if ui.is_pressed(:escape) { app.drop_suggestion() }
}

fn cell_at(app: App, suggestion: Suggestion, square: Square) -> Cell {
  walk = app.lawn.walk
  var cell = if walk.route.is_uncut(square) and suggestion.planned.get(square) is some(planned) {
    planned_cell(planned)
  } else {
    map_view.walk_cell(walk, app.lawn.reach, square)
  }

  cell.style.reverse = square == app.cursor and square != walk.route.at
  cell
}

// The letters start again after Z.
fn planned_cell(planned: Planned) -> Cell {
  letter = Char(u8('A' + planned.patch % 26))
  Cell {
    marks: "{letter}{arrow(planned.direction)}",
    style: Style {
      color: :numbered(255),
      background: patch_colors[planned.patch % patch_colors.size],
    },
  }
}

fn facts(lawn: Lawn, suggestion: Suggestion) {
  ui.label("Suggested finish", style: Style { bold: true })
  ui.label("for {lawn.plan.best_by.superlative}")
  blank_line()
  widgets.score_facts(suggestion.score)
  blank_line()
  fact("Patches", "{suggestion.patch_count}")
  fact("Bag now", "{lawn.walk.route.load} of {lawn.plan.grounds.bag_size}")
  fact("Out of reach", "{suggestion.left_out.size}")
  blank_line()
  legend(planned_cell(Planned { patch: 0, direction: :east }), "patch A, going east")
  legend(map_view.out_of_reach, "out of reach")
}
