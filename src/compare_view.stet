// The screen that compares the kept routes, and shows the one that's selected.
import extra/term_ui as ui
import extra/tui { Style }
import ./app { App }
import ./fit { Walk, explain }
import ./lawn { Lawn, route_name }
import ./map_view
import ./score { Measure, clock_time }
import ./widgets { blank_line }

pub const keys: List<(Str, Str)> = [
  ("up/down", "select"),
  ("left/right", "choose what's best"),
  ("enter", "walk on from it"),
  ("r", "reverse"),
  ("d", "delete"),
  ("p", "turn the paper"),
]

const max_rows_in_sight = 6

// At 80 columns, these leave room for both of a route's remarks and the list's scroll bar.
const name_width = 12
const number_width = 10

pub fn show(edit app: App) {
  page_count = app.page_count()
  lawn = app.lawn
  ui.label("Paper: {lawn.plan.paper.name}, {page_count.with_noun("page", "pages")}")
  ui.label(heading(lawn.plan.best_by), style: Style { bold: true })
  if lawn.kept.is_empty() {
    ui.text("No route is kept yet. Walk one, or take a suggestion, and then press k.")
    ui.spacer()
  } else {
    best = lawn.best()
    height: ui.Length = :fixed(min(lawn.kept.size, max_rows_in_sight))
    ui.autofocus("routes")
    app.selected = ui.list("routes", lawn.kept.size, app.selected, height: height, position => {
      ui.label(
        row(lawn, position, is_selected: position == app.selected, is_best: position == best)
      )
    })

    blank_line()
    preview(lawn, app.selected)
  }

  if ui.is_pressed(:left) { app.change_measure(-1) }
  if ui.is_pressed(:right) { app.change_measure(1) }
  if ui.is_pressed(:enter) { app.open_selected() }
  if ui.is_pressed(:char('r')) { app.reverse_selected() }
  if ui.is_pressed(:char('d')) { app.delete_selected() }
  if ui.is_pressed(:char('p')) { app.turn_paper() }
}

fn heading(best_by: Measure) -> Text {
  titles = Measure.all.map(measure => {
    (if measure == best_by { "[{measure.title}]" } else { "{measure.title} " }).pad_start(
      number_width
    )
  })

  "{" ".repeat(name_width)}{titles.join("")}{"Uncut ".pad_start(number_width)}"
}

fn row(lawn: Lawn, position: Size, is_selected: Bool, is_best: Bool) -> Text {
  name = "{if is_selected { ">" } else { " " }} {route_name(position)}".pad_end(name_width)
  match lawn.kept[position] {
    :stops(stop) => "{name}doesn't fit now: {explain(stop)}"
    :fits(walk) => "{name}{numbers(walk)}{remarks(walk, is_best)}"
  }
}

fn numbers(walk: Walk) -> Text {
  score = walk.score
  cells: List<Text> = Measure.all.map(measure => {
    if measure is :time { clock_time(score.seconds) } else { "{score.by(measure)}" }
  })

  (cells + ["{score.uncut}"]).map(cell => "{cell} ".pad_start(number_width)).join("")
}

fn remarks(walk: Walk, is_best: Bool) -> Text {
  "{if is_best { " best" } else { "" }}{if walk.score.ends_at_heap { "" } else { " partial" }}"
}

fn preview(lawn: Lawn, selected: Size) {
  :fits(walk) = lawn.kept[selected] else return ui.spacer()
  ui.canvas((edit frame) => {
    map_view.draw(edit frame, lawn.plan.grounds.bounds(), walk.route.at, square => {
      map_view.walk_cell(walk, lawn.reach, square)
    })
  })
}
