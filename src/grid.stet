// Draws part of the grounds in ASCII, in panels that each have their row and column numbers.
import ./grounds { Grounds }
import ./square { Area, Square }

pub type Grid {
  // Those of the whole grounds, which rows and columns are numbered by.
  bounds: Area,
  area: Area,
  // The widths of a row's number, and of what's written on a square.
  margin: Size,
  width: Size,
}

pub fn Grid.new(bounds: Area, area: Area, longest_label: Size) -> Grid {
  far_corner = Square { x: area.right, y: area.bottom }
  Grid {
    bounds,
    area,
    margin: "{bounds.row_of(far_corner)}".size,
    width: max(longest_label, "{bounds.column_of(far_corner)}".size),
  }
}

// Splits the area into as few panels as fit in this many characters and lines.
pub fn Grid.panels(self, columns: Size, lines: Size) -> List<Area> {
  across = spans(@area.left, @area.right, max_size: (columns - @margin - 1) / (@width + 1))
  down = spans(@area.top, @area.bottom, max_size: lines - 1)
  down.flat_map(((top, bottom)) => across.map(((left, right)) => Area { left, top, right, bottom }))
}

// Splits `first..=last` about equally, so that the last part isn't a sliver.
fn spans(first: Int, last: Int, max_size: Int) -> List<(Int, Int)> {
  total = last - first + 1
  count = total.ceil_div(max_size)
  size = total.ceil_div(count)
  List.filled_by(count, i => (first + i * size, min(first + (i + 1) * size - 1, last)))
}

// `label_for` gives what's written on a square of grass.
pub fn Grid.lines(
  self,
  panel: Area,
  grounds: Grounds,
  label_for: fn(Square) -> Text,
) -> List<Text> {
  var ruler = " ".repeat(@margin + 1)
  for x in panel.left..=panel.right {
    ruler.add("{"{@bounds.column_of(Square { x, y: panel.top })}".pad_start(@width)} ")
  }

  var lines: List<Text> = [ruler.trim_end()]
  for y in panel.top..=panel.bottom {
    var line = "{"{@bounds.row_of(Square { x: panel.left, y })}".pad_start(@margin)} "
    for x in panel.left..=panel.right {
      square = Square { x, y }
      line.add(cell(grounds, square, label_for(square), @width))
    }

    lines.push(line.trim_end())
  }

  lines
}

// A cell is one character wider than `width`, which leaves room to mark a slope.
fn cell(grounds: Grounds, square: Square, label: Str, width: Size) -> Text {
  if square == grounds.heap { return "{"H".pad_start(width)} " }
  ground = grounds.squares.get(square) else return " ".repeat(width + 1)
  match ground {
    :grass => "{label.pad_start(width)} "
    :slope(_) => "{label.pad_start(width)}/"
    :bed => "{"#".repeat(width)} "
    :path => "{"=".pad_start(width)} "
  }
}
