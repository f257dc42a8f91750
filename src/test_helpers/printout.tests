// Reads a numbered map back, as a helper would who had nothing else. Squares are given by their
// column and row.
import ../paper { Paper }
import ../square { Direction, Square }
import ./lawns { at }

// The whole job, or one load.
pub data Part {
  heading: Text = "",
  first_page: Int = 1,
  // The squares in each panel.
  panels: List<List<Square>> = [],
  // Those of all its panels, none of which may repeat a square.
  cells: Map<Square, Text> = Map(),
  slopes: Map<Square, Text> = Map(),
  not_cut: Map<Square, Text> = Map(),
  // A line that was wrapped is one line here.
  directions: List<Text> = [],
}

pub data Printout { page_count: Size, whole_job: Part, loads: List<Part> }

// This also checks what has to be true of every numbered map's pages.
pub fn Printout.of(text: Str, paper: Paper = :upright) -> Printout {
  expect text.is_ascii()
  pages = text.split('\x0c').map(page => page.lines())
  route_name = text.cut(',').0
  var parts: List<Part> = [Part {}], list = ""
  for index, lines in pages {
    expect lines.size <= paper.lines and lines.all(line => line.size <= paper.columns)
    expect lines[0] == "{route_name}, page {index + 1} of {pages.size}"
    if index == 0 {
      expect lines[1] == ""
    } else if is_heading(lines[2]) {
      // It didn't fit on the page before, after a blank line.
      height = lines[3..].find_where(is_heading) else lines.size - 2
      is_carried_on = pages.get(index + 1)?.get(1)?.is_empty() == false
      expect lines[1] == ""
      expect is_carried_on or pages[index - 1].size + 1 + height > paper.lines
    } else {
      // Only a part that started a page is carried on.
      expect not pages[index - 1][3..].any(is_heading)
      name = if parts.size == 1 {
        "The whole job"
      } else {
        parts[parts.size - 1].heading.cut(':').0
      }

      expect lines[1] == "{name}, continued"
    }

    read_page(edit parts, edit list, lines[2..], index + 1)
  }

  whole_job = parts.remove(0)
  contents = pages.flat_map(lines => lines.filter(line => line.contains(" starts on page ")))
  expect contents.size == parts.size
  for i, load in parts {
    expect contents[i] == "Load {i + 1} starts on page {load.first_page}."
  }

  Printout { page_count: pages.size, whole_job, loads: parts }
}

fn is_heading(line: Str) -> Bool { line.starts_with("Load ") and line.contains(": cuts ") }

// `list` is the heading of the latest list. A panel's ruler is forgotten at the end of a page.
fn read_page(edit parts: List<Part>, edit list: Text, lines: [Str], number: Int) {
  var ruler: Str? = none
  for line in lines {
    if is_heading(line) {
      parts.push(Part { heading: line, first_page: number })
      continue
    }

    is_load = parts.size > 1
    edit part = parts[parts.size - 1]
    if line.is_empty() {
      ruler = none
    } else if ruler is some(columns) {
      read_row(edit part, columns, line)
    } else if line.words().all(word => word.to_int() is not none) {
      ruler = line
      part.panels.push([])
    } else if line == "Slopes:" or line == "Not cut:" {
      list = line
    } else if line.starts_with("Row ") and list == "Slopes:" {
      read_remark(edit part.slopes, line)
    } else if line.starts_with("Row ") {
      read_remark(edit part.not_cut, line)
    } else if is_load and (line.contains("Go ") or line.contains("That's the end")) {
      part.directions.push(line.trim())
    } else if is_load {
      expect not line.trim()[0].is_digit()
      part.directions[part.directions.size - 1].add(" {line.trim()}")
    }
  }
}

pub fn Printout.directions(self) -> List<Text> { @loads.flat_map(load => copy load.directions) }

// Does what the directions say.
pub fn obey(text: Str) -> List<Direction> {
  var steps = List<Direction>()
  words = text.words().list()
  for i in 1..words.size {
    direction = Direction.from_name(words[i - 1]) else continue
    steps.grow_by(words[i].trim_chars(ascii_set(",.")).to_int() else panic("no count"), direction)
  }

  steps
}

fn numbers_in(text: Str) -> List<Int> {
  text.words().filter_map(word => word.trim_chars(ascii_set(",.:")).to_int())
}

// Cuts a row of a map into cells, by where the ruler's numbers end.
fn read_row(edit part: Part, ruler: Str, line: Str) {
  row = line.words().first() else panic("the row has no number")
  padded = line.pad_end(ruler.size + 1)
  var start = line.size - line.trim_start().size + row.size + 1
  for column in ruler.words() {
    end = ruler.size - ruler[start..].trim_start().size + column.size + 1
    square = at(numbers_in(column)[0], numbers_in(row)[0])
    expect not part.cells.has(square)
    part.cells[square] = padded[start..end].trim()
    part.panels[part.panels.size - 1].push(square)
    start = end
  }

  expect start == padded.size
}

// Reads a line such as "Row 2, columns 3 to 4: never go east".
fn read_remark(edit remarks: Map<Square, Text>, line: Str) {
  (place, some(remark)) = line.cut_text(": ") else panic("no remark")
  numbers = numbers_in(place)
  for column in numbers[1]..=numbers[numbers.size - 1] { remarks[at(column, numbers[0])] = remark }
}
