// What's around every screen, and the keys that work on them all.
import extra/term_ui as ui
import extra/tui { Style }
import ./app { App }
import ./draw_view
import ./widgets

const shared_keys: List<(Str, Str)> = [("u", "undo"), ("q", "quit")]

// This runs again after every key or timer, so change the state only inside a handler, such as
// `if ui.is_pressed(…)`.
pub fn show(edit app: App) {
  ui.intercept_keys(_ => {
    app.notice.clear()
    false
  })

  ui.label("One Pass over the Lawn", style: Style { bold: true })
  draw_view.show(edit app)
  if app.save_problem is some(problem) {
    ui.text(problem, style: Style { color: :red, bold: true })
  }

  ui.text(if app.notice.is_empty() { " " } else { app.notice }, style: Style { color: :yellow })
  widgets.key_list(draw_view.keys + shared_keys)

  if ui.is_pressed(:char('u')) { app.undo() }
  if ui.is_pressed(:char('q')) { ui.quit() }
}
