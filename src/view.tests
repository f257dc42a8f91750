import random
import ./lawn { Lawn }
import ./plan { Plan, Steps }
import ./square { Direction }
import ./test_helpers/keyboard { any_move, app_on, press }
import ./test_helpers/lawns { SmallGrounds, any_direction, drawn }

const every_key = "↑↓←→↑↓←→123 \r\x1bgbspxh+-<>ufknldr".char_list()

test "no keys break the program, and undo takes them all back" (
  small: SmallGrounds,
  choices: List<u8>,
) {
  var app = app_on(small.grounds()), keys = "2"
  original = app.lawn
  for choice in choices { keys.push_char(every_key[choice % every_key.size]) }

  _ = press(edit app, keys)
  expect app.lawn == Lawn.new(app.lawn.plan)
  while not app.history.is_empty() { app.undo() }
  expect app.lawn == original
}

test "every screen can be drawn at any size" (small: SmallGrounds, columns: u8, rows: u8) {
  var app = app_on(small.grounds())
  for keys in ["", "s", "\x1b2", "f", "\r\rk3"] {
    _ = press(edit app, keys, (Int(columns) / 2, Int(rows) / 4))
  }
}

// A saved map starts from its top left corner, so reading it back can move every square.
test "whatever she does, next week's lawn has the same walk and numbered map" (seed: u64) {
  var rng = random.new(seed)
  var app = app_on(drawn(["..>.", ".H#.", "..<."], bag_size: 3))
  for _ in 0..40 {
    _ = press(edit app, any_move(edit rng))
    next_week = Lawn.new(Plan.decode(app.lawn.plan.encode()))
    expect next_week.plan.encode() == app.lawn.plan.encode()
    expect next_week.numbered_map() == app.lawn.numbered_map()
  }
}

test "whatever she does, the Compare screen counts the pages that are printed" (seed: u64) {
  var rng = random.new(seed)
  var app = app_on(drawn(["..>...", ".H#...", "..<..."], bag_size: 2))
  _ = press(edit app, "2f\r\rk")
  for _ in 0..15 {
    _ = press(edit app, any_move(edit rng))
    app.listing = none
    count = app.lawn.numbered_map().split('\x0c').count()
    expect press(edit app, "3").contains("Paper: {app.lawn.plan.paper.name}, {count} page")
  }
}

test "moving the heap anywhere and back gives the same grounds and numbered map" (
  small: SmallGrounds,
  wandering: List<Direction>,
) {
  var app = app_on(small.grounds())
  _ = press(edit app, "2f\r\rk1")
  before = app.lawn
  app.cursor = before.plan.grounds.heap
  for direction in wandering {
    app.move_cursor(direction)
    app.move_heap()
  }

  app.cursor = before.plan.grounds.heap
  app.move_heap()
  expect app.lawn.plan.grounds == before.plan.grounds
  expect app.lawn.numbered_map() == before.numbered_map()
}

fn any_steps(edit rng: random.Rng) -> Steps {
  Frozen.of(List.filled_by(1 + rng.below(3), _ => any_direction(edit rng)))
}

test "she's told just when a kept route stops fitting, or a walk is cut back" (seed: u64) {
  var rng = random.new(seed)
  for _ in 0..20 {
    plan = Plan {
      grounds: Frozen.of(drawn(["..>.", ".H#.", "..<."], bag_size: 2)),
      walk: any_steps(edit rng),
      kept: List.filled_by(4, _ => any_steps(edit rng)),
    }

    var app = App.new(copy plan)
    expect press(edit app, "").contains("cut back") == (app.lawn.plan.walk != plan.walk)

    before = app.lawn
    place = ["↑", "↓", "←", "→"][rng.below(4)]
    screen = press(edit app, place + ["h", "h", "b", "g", "x", "s\r", "-", "+"][rng.below(8)])
    is_spoiled = [0, 1, 2, 3].any(i => before.kept[i] is :fits(_) and app.lawn.kept[i] is :stops(_))
    expect screen.contains("no longer fits") == is_spoiled
    expect screen.contains("cut back") == (app.lawn.plan.walk != before.plan.walk)

    expect press(edit app, "3\r").contains("cut back") == (app.lawn.plan.walk != plan.kept[0])
  }
}

fn has_routes(plan: Plan) -> Bool { not plan.walk.is_empty() or not plan.kept.is_empty() }

test "whatever key moves the heap, she's told just if there's a route to move with it" (seed: u64) {
  var rng = random.new(seed)
  keys = "↑↓←→hhhuub+".char_list()
  for _ in 0..10 {
    var app = App.new(Plan {
      grounds: Frozen.of(drawn(["..>.", ".H#.", "..<."], bag_size: 2)),
      walk: if rng.below(2) == 0 { any_steps(edit rng) } else { Frozen.of([]) },
      kept: List.filled_by(rng.below(2), _ => any_steps(edit rng)),
    })

    for _ in 0..10 {
      before = app.lawn.plan
      screen = press(edit app, "{keys[rng.below(keys.size)]}")
      now = app.lawn.plan
      expect screen.contains("Routes moved with the heap.")
        == (now.grounds.heap != before.grounds.heap and (has_routes(before) or has_routes(now)))
    }
  }
}

test "all three screens list the l key" {
  var app = app_on(drawn(["H.-#-#", "....##"], bag_size: 10))
  expect press(edit app, each("1", "2", "3")).contains("l list out of reach")
  expect press(edit app, "l").contains("Row 1, column 5: no way in")
}

test "each screen lists every letter that works on it, in 80 by 24" {
  var app = app_on(drawn(["H..", "..."]))
  _ = press(edit app, "2→k" + each("1", "2", "f", "3"))
  var session = ui.Session.new((80, 24))
  frame =
    session.render((edit provider) => with ui.View = edit provider { show(edit app, Warnings {}) })
  letters = session.active_events().filter_map(event => {
    if event is :key(:char(key), _) and key is 'a'..='z' { key } else { none }
  })

  expect letters.has('q')
  for letter in letters {
    expect frame.text().words().any(word => word.starts_with("{letter}\u{a0}"))
  }
}
