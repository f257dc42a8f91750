// Reads a numbered map back, as a helper would who had nothing else. Squares are given by their
// column and row.
import ./helpers { at }
import ./square { Direction, Square }

// The whole job, or one load.
pub data Part {
  heading: Text = "",
  panel_count: Size = 0,
  // Those of all its panels, none of which may repeat a square.
  cells: Map<Square, Text> = Map(),
  slopes: Map<Square, Text> = Map(),
  not_cut: Map<Square, Text> = Map(),
  directions: List<Text> = [],
}

pub data Printout { whole_job: Part, loads: List<Part> }

pub fn Printout.of(text: Str) -> Printout {
  var parts: List<Part> = [Part {}], list = "", ruler: Str? = none
  for line in text.lines() {
    if line.starts_with("Load ") and line.contains(": cuts ") {
      parts.push(Part { heading: line })
      continue
    }

    is_load = parts.size > 1
    edit part = parts[parts.size - 1]
    if line.is_empty() {
      ruler = none
    } else if ruler is some(columns) {
      read_row(edit part.cells, columns, line)
    } else if line.words().all(word => word.to_int() is not none) {
      ruler = line
      part.panel_count += 1
    } else if line == "Slopes:" or line == "Not cut:" {
      list = line
    } else if line.starts_with("Row ") {
      if list == "Slopes:" {
        read_remark(edit part.slopes, line)
      } else {
        read_remark(edit part.not_cut, line)
      }
    } else if is_load {
      part.directions.push(line.trim())
    }
  }

  whole_job = parts.remove(0)
  Printout { whole_job, loads: parts }
}

pub fn Printout.directions(self) -> List<Text> { @loads.flat_map(load => copy load.directions) }

// Does what the directions say.
pub fn obey(text: Str) -> List<Direction> {
  var steps = List<Direction>()
  words = text.words().list()
  for i in 1..words.size {
    direction = Direction.from_name(words[i - 1]) else continue
    steps.grow_by(words[i].trim_chars(ascii_set(",.")).to_int() else panic("no count"), direction)
  }

  steps
}

pub fn numbers_in(text: Str) -> List<Int> {
  text.words().filter_map(word => word.trim_chars(ascii_set(",.:")).to_int())
}

// Cuts a row of a map into cells, by where the ruler's numbers end.
fn read_row(edit cells: Map<Square, Text>, ruler: Str, line: Str) {
  row = line.words().first() else panic("the row has no number")
  padded = line.pad_end(ruler.size + 1)
  var start = line.size - line.trim_start().size + row.size + 1
  for column in ruler.words() {
    end = ruler.size - ruler[start..].trim_start().size + column.size + 1
    square = at(numbers_in(column)[0], numbers_in(row)[0])
    expect not cells.has(square)
    cells[square] = padded[start..end].trim()
    start = end
  }

  expect start == padded.size
}

// Reads a line such as "Row 2, columns 3 to 4: never go east".
fn read_remark(edit remarks: Map<Square, Text>, line: Str) {
  (place, some(remark)) = line.cut_text(": ") else panic("no remark")
  numbers = numbers_in(place)
  for column in numbers[1]..=numbers[numbers.size - 1] { remarks[at(column, numbers[0])] = remark }
}
