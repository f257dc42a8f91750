// Pieces that the screens share.
import extra/term_ui as ui
import extra/tui { Key, Run, Style }
import ./map_view { Cell }
import ./score { Score, clock_time }
import ./square { Area, Direction, Square }

table arrow_key(direction: Direction) -> Key {
  :north => :up
  :east  => :right
  :south => :down
  :west  => :left
}

pub fn pressed_arrow() -> Direction? {
  var pressed: Direction? = none
  for direction in Direction.all {
    if ui.is_pressed(arrow_key(direction)) { pressed = direction }
  }

  pressed
}

// A map, with a column of facts beside it.
pub fn map_and_facts(bounds: Area, focus: Square, cell_at: fn(Square) -> Cell, facts: fn()) {
  ui.row(height: :fill, gap: 1, () => {
    ui.canvas((edit frame) => map_view.draw(edit frame, bounds, focus, cell_at))
    ui.column(width: :fixed(25), facts)
  })
}

pub fn fact(name: Str, value: Str) {
  ui.row(() => {
    ui.label(name, width: :fill)
    ui.label(value, style: Style { bold: true })
  })
}

pub fn score_facts(score: Score) {
  fact("Time", clock_time(score.seconds))
  fact("Turns", "{score.turns}")
  fact("Repeated squares", "{score.repeats}")
  fact("Trips to empty", "{score.trips}")
}

pub fn blank_line() { ui.label("") }

pub fn legend(cell: Cell, meaning: Str) {
  ui.styled_text([Run { text: cell.marks, style: cell.style }, Run { text: " {meaning}" }])
}

// Lists keys and what they do, on as many lines as that takes, and never splits one from its
// meaning.
pub fn key_list(keys: [(Str, Str)]) {
  var runs = List<Run>()
  for (key, meaning) in keys {
    runs.push(Run { text: key, style: Style { color: :cyan, bold: true } })
    runs.push(Run { text: "{" {meaning}".replace(" ", "\u{a0}")}  " })
  }

  ui.styled_text(runs)
}
