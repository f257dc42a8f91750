// What's around every screen, and the keys that work on them all.
import extra/term_ui as ui
import extra/tui { Run, Style }
import ./app { App, Screen }
import ./draw_view
import ./walk_view
import ./widgets

const shared_keys: List<(Str, Str)> = [("u", "undo"), ("q", "quit")]

// This runs again after every key or timer, so change the state only inside a handler, such as
// `if ui.is_pressed(…)`.
pub fn show(edit app: App) {
  ui.intercept_keys(_ => {
    app.notice.clear()
    false
  })

  title_bar(app.screen)
  match app.screen {
    :draw => draw_view.show(edit app)
    :walk => walk_view.show(edit app)
  }

  if app.save_problem is some(problem) {
    ui.text(problem, style: Style { color: :red, bold: true })
  }

  ui.text(if app.notice.is_empty() { " " } else { app.notice }, style: Style { color: :yellow })
  widgets.key_list(keys(app) + shared_keys)

  for screen in Screen.all {
    if ui.is_pressed(:char(screen.key)) { app.screen = screen }
  }

  if ui.is_pressed(:char('u')) { app.undo() }
  if ui.is_pressed(:char('q')) { ui.quit() }
}

fn title_bar(current: Screen) {
  ui.row(() => {
    ui.styled_text(
      Screen.all.map(screen => Run {
        text: if screen == current {
          "[{screen.key} {screen.title}]"
        } else {
          " {screen.key} {screen.title} "
        },
        style: Style { bold: screen == current, reverse: screen == current },
      }),
      width: :fill,
    )
    ui.label("One Pass over the Lawn", style: Style { bold: true })
  })
}

fn keys(app: App) -> List<(Str, Str)> {
  match app.screen {
    :draw => draw_view.keys
    :walk => walk_view.keys
  }
}
