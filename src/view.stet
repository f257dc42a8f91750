// What's around every screen, and the keys that work on them all.
import extra/term_ui as ui
import extra/tui { Run, Style }
import ./app { App, Screen }
import ./compare_view
import ./draw_view
import ./finish_view
import ./folder { link_notice }
import ./saver { Warnings }
import ./walk_view
import ./widgets

const shared_keys: List<(Str, Str)> = [("l", "list out of reach"), ("u", "undo"), ("q", "quit")]

// This runs again after every key or timer, so change the state only inside a handler, such as
// `if ui.is_pressed(…)`.
pub fn show(edit app: App, warnings: Warnings) {
  ui.intercept_keys(_ => {
    app.notices.clear()
    false
  })

  title_bar(app.screen)
  match app.screen {
    :draw => draw_view.show(edit app)
    :walk => if (copy app.suggestion) is some(suggestion) {
      finish_view.show(edit app, suggestion)
    } else {
      walk_view.show(edit app)
    }
    :compare => compare_view.show(edit app)
  }

  if warnings.has_replaced_link { ui.text(link_notice, style: Style { color: :yellow }) }
  if warnings.not_saved is some(failure) {
    ui.text("Not saved: {failure}", style: Style { color: :red, bold: true })
  }

  // With no notice the line is still there, so that the screen doesn't jump.
  notices = app.notices.join(" ")
  ui.text(if notices.is_empty() { " " } else { notices }, style: Style { color: :yellow })
  widgets.key_list(keys(app) + shared_keys)

  for screen in Screen.all {
    if ui.is_pressed(:char(screen.key)) { app.screen = screen }
  }

  if ui.is_pressed(:char('u')) { app.undo() }
  if ui.is_pressed(:char('q')) { ui.quit() }
  if ui.is_pressed(:char('l')) { app.list_out_of_reach() }
  if (copy app.listing) is some(lines) { listing_dialog(edit app, lines) }
}

fn listing_dialog(edit app: App, lines: [Text]) {
  ui.dialog("listing", "Grass that can't be reached", width: :fixed(70), () => {
    ui.scroll_list(
      "squares",
      lines.size,
      height: :fixed(min(lines.size, 12)),
      i => ui.label(lines[i]),
    )
    widgets.blank_line()
    widgets.key_list([("arrows", "scroll"), ("enter", "close")])
    if ui.is_pressed(:enter) or ui.is_pressed(:escape) { app.listing = none }
  })
}

fn title_bar(current: Screen) {
  ui.row(() => {
    ui.styled_text(
      Screen.all.map(screen => Run {
        text: if screen == current {
          "[{screen.key} {screen.title}]"
        } else {
          " {screen.key} {screen.title} "
        },
        style: Style { bold: screen == current, reverse: screen == current },
      }),
      width: :fill,
    )
    ui.label("One Pass over the Lawn", style: Style { bold: true })
  })
}

fn keys(app: App) -> List<(Str, Str)> {
  match app.screen {
    :draw => draw_view.keys
    :walk => if app.suggestion is none { walk_view.keys } else { finish_view.keys }
    :compare => compare_view.keys
  }
}
