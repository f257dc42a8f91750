import ./grounds { Forbidden }
import ./test_helpers/lawns { at, drawn }

type Side = Int where 1 <= it <= 130
type LabelSize = Int where 2 <= it <= 6

// A slope at the end of a line makes it as long as it can be.
test "panels fit, and hold each square once" (columns: Side, rows: Side, label_size: LabelSize) {
  var grounds = drawn(["H"])
  area = Area.between(at(3, 5), at(2 + columns, 4 + rows))
  grounds.paint(area, :slope(Forbidden {}))
  grid = Grid.new(grounds.bounds(), area, label_size)
  panels = grid.panels(80, 56)
  expect panels.flat_map(panel => panel.squares()).sorted_by(square => (square.y, square.x))
    == area.squares()

  expect panels.all(panel => fits_page(grid, panel, grounds))
  expect (panels.size == 1) == fits_page(grid, area, grounds)
}

fn fits_page(grid: Grid, panel: Area, grounds: Grounds) -> Bool {
  lines = grid.lines(panel, grounds, _ => "x")
  lines.size <= 56 and lines.all(line => line.size <= 80)
}
