// All that's saved about a lawn, and the file that holds it.
import json { Json }
import ./grounds { BagSize, Forbidden, Ground, Grounds }
import ./score { Measure }
import ./square { Area, Direction, Square }

// A route is stored as its steps from the heap, and is walked again over the grounds as they are
// now.
pub type Steps = Frozen<List<Direction>>

pub data Plan {
  grounds: Frozen<Grounds>,
  // The route that's being walked.
  walk: Steps = Frozen.of([]),
  kept: List<Steps> = [],
  best_by: Measure = :time,
}

// A plain lawn to start drawing from.
pub fn Plan.starter() -> Plan {
  heap = Square { x: 0, y: 0 }
  var lawn = Grounds.new(Map(), heap, bag_size: 60)
  lawn.paint(Area.between(heap, Square { x: 15, y: 9 }), :grass)
  Plan { grounds: Frozen.of(lawn) }
}

// The map is rows of characters, and steps are the letters N, E, S and W, so a person can read it.
data Saved {
  bag_size: BagSize,
  map: List<Text>,
  walk: Text = "",
  routes: List<Text> = [],
  best_by: Measure = :time,
}

Saved is Json { is_saved = true }

pub data Damaged { reason: Text }

pub fn Plan.encode(self) -> Text {
  // Whatever reads back has the same routes, step for step. The map is only tested.
  claim if Plan.decode(result) returns loaded {
    loaded.walk == @walk
      and loaded.kept == @kept
      and loaded.best_by == @best_by
      and loaded.grounds.bag_size == @grounds.bag_size
  }

  saved = Saved {
    bag_size: @grounds.bag_size,
    map: rows_of(@grounds),
    walk: letters_of(@walk),
    routes: @kept.map(steps => letters_of(steps)),
    best_by: @best_by,
  }

  "{json.pretty(json.encode(saved))}\n"
}

pub fn Plan.decode(contents: [u8]) -> Plan fails Damaged {
  saved = json.decode_saved<Saved>(contents) catch e { fail Damaged { reason: "{e}" } }
  Plan {
    grounds: Frozen.of(read_grounds(saved.map, saved.bag_size)),
    walk: read_steps(saved.walk),
    kept: saved.routes.map(letters => read_steps(letters)),
    best_by: saved.best_by,
  }
}

spec fn spells(letters: [u8], steps: [Direction]) -> Bool {
  utf8_chars(letters) == steps.map(direction => Int(direction.letter))
}

fn letters_of(steps: [Direction]) -> Text {
  claim spells(result, steps)

  var letters = ""
  for done, direction in steps {
    invariant spells(letters, steps[..done])

    letters.push_char(direction.letter)
  }

  letters
}

fn read_steps(letters: Str) -> Steps fails Damaged {
  claim if succeeds { spells(letters, result) }
  claim every steps: List<Direction> {
    if spells(letters, steps) { succeeds and result.value == steps }
  }

  Frozen.of(letters.char_list().map(letter => {
    Direction.all.first_where(direction => direction.letter == letter)
      else fail Damaged { reason: "a route has a step that isn't N, E, S or W" }
  }))
}

// A slope is a hexadecimal digit: the sum of the directions that it forbids.
table digit_value(direction: Direction) -> Int {
  :north => 1
  :east  => 2
  :south => 4
  :west  => 8
}

fn mark_for(ground: Ground?) -> Text {
  match ground else return " " {
    :grass => "."
    :bed => "#"
    :path => "="
    :slope(forbidden) => forbidden.directions().sum(digit_value).hex(1)
  }
}

fn ground_for(mark: Char) -> Ground? {
  if mark == '.' { return :grass }
  if mark == '#' { return :bed }
  if mark == '=' { return :path }

  digit = Int(try mark.to_digit(16))
  var forbidden = Forbidden {}
  for direction in Direction.all {
    if (digit & digit_value(direction)) != 0 { forbidden.toggle(direction) }
  }

  :slope(forbidden)
}

fn rows_of(lawn: Grounds) -> List<Text> {
  bounds = lawn.bounds()
  var rows = List<Text>()
  for y in bounds.top..=bounds.bottom {
    var row = ""
    for x in bounds.left..=bounds.right {
      square = Square { x, y }
      row.add(if square == lawn.heap { "H" } else { mark_for(lawn.squares.get(square)) })
    }

    rows.push(row.trim_end())
  }

  rows
}

fn read_grounds(rows: [Text], bag_size: BagSize) -> Grounds fails Damaged {
  claim if succeeds { result.bag_size == bag_size }

  var squares = Map<Square, Ground>(), heaps = List<Square>()
  for y, row in rows {
    for x, mark in row.char_list() {
      if mark == 'H' {
        heaps.push(Square { x, y })
      } else if mark != ' ' {
        squares[Square { x, y }] = ground_for(mark)
          else fail Damaged { reason: "the map has an unknown mark at column {x + 1}, row {y + 1}" }
      }
    }
  }

  [heap] = heaps else fail Damaged { reason: "the map needs exactly one heap, marked H" }
  Grounds.new(squares, heap, bag_size)
}
