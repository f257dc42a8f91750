// Lists squares by row and column, for the screen and for the numbered map.
import ./square { Area, Square }

// A line for each run of squares in a row that have the same remark. `squares` may be in any order,
// and may have repeats.
pub fn list_squares(
  bounds: Area,
  squares: [Square],
  remark_for: fn(Square) -> Text?,
) -> List<Text> {
  var remarks = squares.filter_map(square => remark_for(square).map(remark => (square, remark)))
  remarks.sort_by(((square, _)) => (square.y, square.x))
  remarks.dedup()

  var lines = List<Text>(), start: Size = 0
  for i, (last, remark) in remarks {
    if remarks.get(i + 1) is some(next) and next.0 == last.next(:east) and next.1 == remark {
      continue
    }

    from = bounds.column_of(remarks[start].0)
    to = bounds.column_of(last)
    columns = if from == to { "column {from}" } else { "columns {from} to {to}" }
    lines.push("Row {bounds.row_of(last)}, {columns}: {remark}")
    start = i + 1
  }

  lines
}
