// The screen for walking the mower.
import extra/term_ui as ui
import extra/tui { Event, Key, Style }
import ./app { App }
import ./lawn { Lawn }
import ./map_view
import ./widgets { blank_line, fact, legend, pressed_arrow }

pub const keys: List<(Str, Str)> = [
  ("arrows", "step"),
  ("space", "mow on"),
  ("h", "to the heap"),
  ("f", "suggest a finish"),
  ("k", "keep route"),
  ("n", "new route"),
]

const suggest_key: Key = :char('f')

// A suggestion for a large lawn can take long enough for her to give up and close the terminal.
pub fn may_be_slow(event: Event) -> Bool { event is :key(key, _) and key == suggest_key }

pub fn show(edit app: App) {
  lawn = app.lawn
  widgets.map_and_facts(
    lawn.plan.grounds.bounds(),
    lawn.walk.route.at,
    square => map_view.walk_cell(lawn.walk, lawn.reach, square),
    () => facts(lawn),
  )

  if pressed_arrow() is some(direction) { app.step(direction) }
  if ui.is_pressed(:char(' ')) { app.mow_on() }
  if ui.is_pressed(:char('h')) { app.go_to_heap() }
  if ui.is_pressed(suggest_key) { app.suggest() }
  if ui.is_pressed(:char('k')) { app.keep() }
  if ui.is_pressed(:char('n')) { app.start_over() }
}

fn facts(lawn: Lawn) {
  route = lawn.walk.route
  is_full = route.room() == 0
  fact(if is_full { "Bag is full" } else { "Bag" }, "{route.load} of {route.grounds.bag_size}")
  ui.progress_bar(route.load, route.grounds.bag_size, style: Style {
    color: if is_full { :red } else { :green },
  })

  blank_line()
  widgets.score_facts(lawn.walk.score)
  blank_line()
  out_of_reach = lawn.reach.out_of_reach_count()
  fact("Still to cut", "{lawn.walk.score.uncut - out_of_reach}")
  fact("Strips left behind", "{lawn.walk.track.strips_left_behind}")
  fact("Out of reach", "{out_of_reach}")
  blank_line()
  legend(map_view.cut, "cut")
  legend(map_view.repeated, "repeated")
  legend(map_view.left_behind, "left behind")
  blank_line()
  ui.label("At {route.grounds.bounds().name_of(route.at)}")
}
