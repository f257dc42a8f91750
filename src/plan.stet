// All that's saved about a lawn, and the file that holds it.
part proofs/plan

import json { Json }
import ./grounds { BagSize, Forbidden, Ground, Grounds }
import ./paper { Paper }
import ./score { Measure }
import ./square { Area, Direction, Square }

// A route is stored as its steps from the heap, and is walked again over the grounds as they are
// now.
pub type Steps = Frozen<List<Direction>>

pub data Plan {
  grounds: Frozen<Grounds>,
  // The route that's being walked.
  walk: Steps = Frozen.of([]),
  kept: List<Steps> = [],
  best_by: Measure = :time,
  paper: Paper = :upright,
}

// A plain lawn to start drawing from.
pub fn Plan.starter() -> Plan {
  heap = Square { x: 0, y: 0 }
  var grounds = Grounds.new(Map(), heap, bag_size: 60)
  grounds.paint(Area.between(heap, Square { x: 15, y: 9 }), :grass)
  Plan { grounds: Frozen.of(grounds) }
}

// The map is rows of characters, and steps are the letters N, E, S and W, so a person can read it.
data Saved {
  bag_size: BagSize,
  map: List<Text>,
  // The mark that the map would have in place of its H.
  under_heap: Char = '.',
  walk: Text = "",
  routes: List<Text> = [],
  best_by: Measure = :time,
  paper: Paper = :upright,
}

Saved is Json { is_saved = true }

pub data Damaged { reason: Text }

// A file doesn't say where its top left corner was, so squares are matched by where they lie from
// the heap.
spec fn are_drawn_alike(a: Grounds, b: Grounds) -> Bool {
  every in_a: Square {
    every in_b: Square {
      if in_a.x - a.heap.x == in_b.x - b.heap.x and in_a.y - a.heap.y == in_b.y - b.heap.y {
        a.squares.get(in_a) == b.squares.get(in_b)
      }
    }
  }
}

spec fn is_same_plan(a: Plan, b: Plan) -> Bool {
  a.walk == b.walk
    and a.kept == b.kept
    and a.best_by == b.best_by
    and a.paper == b.paper
    and a.grounds.bag_size == b.grounds.bag_size
    and a.grounds.under_heap == b.grounds.under_heap
    and are_drawn_alike(a.grounds, b.grounds)
}

pub fn Plan.encode(self) -> Text {
  // The file is never taken for a damaged one, and all that was drawn and kept reads back.
  claim is_same_plan(Plan.decode(result), self)

  saved = Saved {
    bag_size: @grounds.bag_size,
    map: rows_of(@grounds),
    under_heap: mark_for(@grounds.under_heap),
    walk: letters_of(@walk),
    routes: @kept.map(steps => letters_of(steps)),
    best_by: @best_by,
    paper: @paper,
  }

  proof picture_reads_back(saved.map, @grounds, @grounds.bounds())
  "{json.pretty(json.encode(saved))}\n"
}

pub fn Plan.decode(contents: [u8]) -> Plan fails Damaged {
  saved = json.decode_saved<Saved>(contents) catch e { fail Damaged { reason: "{e}" } }
  under_heap = ground_for(saved.under_heap)
  if under_heap is none and saved.under_heap != ' ' {
    fail Damaged { reason: "under_heap is an unknown mark" }
  }

  Plan {
    grounds: Frozen.of(read_grounds(saved.map, saved.bag_size, under_heap)),
    walk: read_steps(saved.walk),
    kept: saved.routes.map(letters => read_steps(letters)),
    best_by: saved.best_by,
    paper: saved.paper,
  }
}

spec fn spells(letters: [u8], steps: [Direction]) -> Bool {
  utf8_chars(letters) == steps.map(direction => Int(direction.letter))
}

fn letters_of(steps: [Direction]) -> Text {
  claim spells(result, steps)

  var letters = ""
  for done, direction in steps {
    invariant spells(letters, steps[..done])

    letters.push_char(direction.letter)
  }

  letters
}

fn read_steps(letters: Str) -> Steps fails Damaged {
  claim if succeeds { spells(letters, result) }
  claim every steps: List<Direction> {
    if spells(letters, steps) { succeeds and result.value == steps }
  }

  Frozen.of(letters.char_list().map(letter => {
    Direction.all.first_where(direction => direction.letter == letter)
      else fail Damaged { reason: "a route has a step that isn't N, E, S or W" }
  }))
}

// A slope is a hexadecimal digit: the sum of the directions that it forbids.
fn digit_for(forbidden: Forbidden) -> Int {
  Int(forbidden.north)
    + 2 * Int(forbidden.east)
    + 4 * Int(forbidden.south)
    + 8 * Int(forbidden.west)
}

fn forbidden_by(digit: Int) -> Forbidden {
  Forbidden {
    north: (digit & 1) != 0,
    east: (digit & 2) != 0,
    south: (digit & 4) != 0,
    west: (digit & 8) != 0,
  }
}

fn mark_for(ground: Ground?) -> Char {
  claim ground_for(result) == ground and result != 'H'
  claim if ground is none { result == ' ' } else { ' ' < result <= '~' }

  match ground else return ' ' {
    :grass => '.'
    :bed => '#'
    :path => '='
    :slope(forbidden) => Char("0123456789abcdef"[digit_for(forbidden)])
  }
}

fn ground_for(mark: Char) -> Ground? {
  if mark == '.' { return :grass }
  if mark == '#' { return :bed }
  if mark == '=' { return :path }
  :slope(forbidden_by(try mark.to_digit(16)))
}

fn rows_of(grounds: Grounds) -> List<Text> {
  claim is_picture_of(result, grounds, grounds.bounds().left, grounds.bounds().top)
  claim is_no_larger(result, grounds.bounds())

  bounds = grounds.bounds()
  var rows = List<Text>()
  for y in bounds.top..=bounds.bottom {
    invariant rows.size == y - bounds.top
    invariant every square: Square {
      if square.y < y {
        stands_for(mark_at(rows, square.x - bounds.left, square.y - bounds.top), grounds, square)
      }
    }

    rows.push(row_of(grounds, bounds, y))
  }

  rows
}

fn row_of(grounds: Grounds, bounds: Area, y: Int) -> Text {
  proved require every square, _ in grounds.squares { bounds.has(square) }
  claim every square: Square {
    if square.y == y {
      stands_for(mark_in(result, square.x - bounds.left), grounds, square)
    }
  }

  claim result.chars.remaining().size <= bounds.right - bounds.left + 1

  var marks = List<Char>()
  for x in bounds.left..=bounds.right {
    invariant marks.size == x - bounds.left
    invariant every square: Square {
      if square.y == y and square.x < x {
        stands_for(marks.get(square.x - bounds.left) else ' ', grounds, square)
      }
    }

    square = Square { x, y }
    marks.push(if square == grounds.heap { 'H' } else { mark_for(grounds.squares.get(square)) })
  }

  end = (marks.find_last_where(mark => mark != ' ') else -1) + 1
  text_of(marks[..end])
}

fn text_of(marks: [Char]) -> Text {
  claim result.chars.remaining() == marks

  var text = ""
  for mark in marks { text.push_char(mark) }

  text
}

fn read_grounds(rows: [Text], bag_size: BagSize, under_heap: Ground?) -> Grounds fails Damaged {
  claim if succeeds {
    result.bag_size == bag_size
      and result.under_heap == under_heap
      and is_picture_of(rows, result, 0, 0)
  }

  claim if is_readable(rows) { succeeds }

  var squares = Map<Square, Ground>(), heaps = List<Square>()
  for y, row in rows {
    invariant is_read_up_to(rows, 0, y, squares, heaps)

    for x, mark in row.char_list() {
      invariant is_read_up_to(rows, x, y, squares, heaps)

      if mark == 'H' {
        heaps.push(Square { x, y })
      } else if mark != ' ' {
        squares[Square { x, y }] = ground_for(mark)
          else fail Damaged { reason: "the map has an unknown mark at column {x + 1}, row {y + 1}" }
      }
    }
  }

  [heap] = heaps else fail Damaged { reason: "the map needs exactly one heap, marked H" }
  Grounds.new(squares, heap, bag_size, under_heap)
}
