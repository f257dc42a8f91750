// Types at the view, with no terminal.
import random
import extra/term_ui as ui
import ../app { App }
import ../grounds { Grounds }
import ../saver { Warnings }
import ../view
import ./lawns { plan_with }

pub fn app_on(take grounds: Grounds) -> App { App.new(plan_with(grounds)) }

// What a terminal sends for these keys. An arrow stands for its arrow key.
pub fn typed(keys: Str) -> Text {
  keys.replace("↑", "\x1b[A").replace("↓", "\x1b[B").replace("→", "\x1b[C").replace("←", "\x1b[D")
}

// Types the keys, and returns the text on the screen.
pub fn press(
  edit app: App,
  keys: Str,
  size: (Int, Int) = (80, 24),
  warnings: Warnings = Warnings {},
) -> Text {
  var session = ui.Session.new(size)
  session.send_keys(typed(keys), uses_alt: false)
  frame = session.render((edit provider) => with ui.View = edit provider {
    view.show(edit app, warnings)
  })

  frame.text().replace("\u{a0}", " ")
}

// The first line that has this text, with one space between its words.
pub fn line_with(screen: Str, text: Str) -> Text {
  line = screen.lines().first_where(line => line.contains(text)) else panic("no line has {text}")
  line.words().list().join(" ")
}

// Says whether one line of the screen has this name and then this value.
pub fn shows_fact(screen: Str, name: Str, value: Str) -> Bool {
  screen.lines().any(line => line.cut_text(name).1?.trim() == value)
}

// Each of these is a few keys that do one thing, so that a short session gets somewhere.
const moves: List<Text> = [
  "1→", "1←", "1↑", "1↓", "1 →↓g", "1 ←←g", "1b", "1p", "1x", "1s\r", "1s↑\r", "1s→\r", "1h", "1+",
  "1-", "1<", "2→", "2←", "2↑", "2↓", "2 ", "2h", "2k", "2n", "2f", "2f ", "2f\r", "2f\r\rk", "3↑",
  "3↓", "3→", "3←", "3\r", "3d", "3p", "3r", "u", "l", "\r", "\x1b",
]

pub fn any_move(edit rng: random.Rng) -> Text { moves[rng.below(moves.size)] }
