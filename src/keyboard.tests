// Types at the view, with no terminal.
import extra/term_ui as ui
import ./app { App }
import ./grounds { Grounds }
import ./plan { Plan }
import ./view

pub fn app_on(take drawn: Grounds) -> App { App.new(Plan { grounds: Frozen.of(drawn) }) }

// Types the keys, and returns the text on the screen. An arrow stands for its arrow key.
pub fn press(edit app: App, keys: Str, size: (Int, Int) = (80, 24)) -> Text {
  var session = ui.Session.new(size)
  typed =
    keys.replace("↑", "\x1b[A").replace("↓", "\x1b[B").replace("→", "\x1b[C").replace("←", "\x1b[D")
  session.send_keys(typed, uses_alt: false)
  frame = session.render((edit provider) => with ui.View = edit provider { view.show(edit app) })
  frame.text().replace("\u{a0}", " ")
}

// Says whether one line of the screen has this name and then this value.
pub fn shows_fact(screen: Str, name: Str, value: Str) -> Bool {
  screen.lines().any(line => line.cut_text(name).1?.trim() == value)
}
