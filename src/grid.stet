// Draws part of the grounds in ASCII, with its rows and columns numbered.
import ./grounds { Grounds }
import ./square { Area, Square }

pub type Grid {
  // Those of the whole grounds, which rows and columns are numbered by.
  bounds: Area,
  area: Area,
  // The widths of a row's number, and of what's written on a square.
  margin: Size,
  width: Size,
}

pub fn Grid.new(bounds: Area, area: Area, longest_label: Size) -> Grid {
  far_corner = Square { x: area.right, y: area.bottom }
  Grid {
    bounds,
    area,
    margin: "{bounds.row_of(far_corner)}".size,
    width: max(longest_label, "{bounds.column_of(far_corner)}".size),
  }
}

// `label_for` gives what's written on a square of grass.
pub fn Grid.lines(self, grounds: Grounds, label_for: fn(Square) -> Text) -> List<Text> {
  var ruler = " ".repeat(@margin + 1)
  for x in @area.left..=@area.right {
    ruler.add("{"{@bounds.column_of(Square { x, y: @area.top })}".pad_start(@width)} ")
  }

  var lines: List<Text> = [ruler.trim_end()]
  for y in @area.top..=@area.bottom {
    var line = "{"{@bounds.row_of(Square { x: @area.left, y })}".pad_start(@margin)} "
    for x in @area.left..=@area.right {
      square = Square { x, y }
      line.add(cell(grounds, square, label_for(square), @width))
    }

    lines.push(line.trim_end())
  }

  lines
}

// A cell is one character wider than `width`, which leaves room to mark a slope.
fn cell(grounds: Grounds, square: Square, label: Str, width: Size) -> Text {
  if square == grounds.heap { return "{"H".pad_start(width)} " }
  ground = grounds.squares.get(square) else return " ".repeat(width + 1)
  match ground {
    :grass => "{label.pad_start(width)} "
    :slope(_) => "{label.pad_start(width)}/"
    :bed => "{"#".repeat(width)} "
    :path => "{"=".pad_start(width)} "
  }
}
