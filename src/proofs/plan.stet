// Why a saved map reads back the same.
part of plan

// Beyond the end of a row, and of the map, it's all blank.
spec fn mark_in(row: Str, x: Int) -> Char { row.chars.remaining().get(x) else ' ' }

spec fn mark_at(rows: [Text], x: Int, y: Int) -> Char {
  if 0 <= y < rows.size { mark_in(rows[y], x) } else { ' ' }
}

spec fn stands_for(mark: Char, grounds: Grounds, square: Square) -> Bool {
  if square == grounds.heap { return mark == 'H' }
  mark != 'H'
    and ground_for(mark) == grounds.squares.get(square)
    and (mark == ' ') == not grounds.squares.has(square)
}

// Says whether `rows` are a picture of the grounds, which starts at `left` and `top`.
spec fn is_picture_of(rows: [Text], grounds: Grounds, left: Int, top: Int) -> Bool {
  every square: Square {
    stands_for(mark_at(rows, square.x - left, square.y - top), grounds, square)
  }
}

// There's just one heap, and every other mark is known.
spec fn is_readable(rows: [Text]) -> Bool {
  any heap: Square {
    mark_at(rows, heap.x, heap.y) == 'H' and every square: Square {
      mark = mark_at(rows, square.x, square.y)
      square == heap or mark == ' ' or (mark != 'H' and ground_for(mark) is not none)
    }
  }
}

// What the reader has found, once it has got as far as column `x` of row `y`.
spec fn is_read_up_to(
  rows: [Text],
  x: Int,
  y: Int,
  squares: Map<Square, Ground>,
  heaps: [Square],
) -> Bool {
  (heaps.size < 2 or heaps[0] != heaps[1]) and every square: Square {
    mark = if square.y < y or (square.y == y and square.x < x) {
      mark_at(rows, square.x, square.y)
    } else {
      ' '
    }

    heaps.has(square) == (mark == 'H')
      and squares.has(square) == (mark != 'H' and mark != ' ')
      and squares.get(square) == ground_for(mark)
  }
}

spec fn is_no_larger(rows: [Text], bounds: Area) -> Bool {
  rows.size <= bounds.bottom - bounds.top + 1
    and every row in rows { row.chars.remaining().size <= bounds.right - bounds.left + 1 }
}

// Whatever grounds a picture is read as, they are the ones that were drawn.
proof fn picture_reads_back(rows: [Text], grounds: Grounds, bounds: Area) {
  require is_picture_of(rows, grounds, bounds.left, bounds.top), is_no_larger(rows, bounds)
  claim is_readable(rows)
  claim every loaded: Grounds {
    if is_picture_of(rows, loaded, 0, 0) { are_drawn_alike(loaded, grounds) }
  }

  // The picture has its H where the heap was drawn.
  prove stands_for(
    mark_at(rows, grounds.heap.x - bounds.left, grounds.heap.y - bounds.top),
    grounds,
    grounds.heap,
  )

  heap = Square { x: grounds.heap.x - bounds.left, y: grounds.heap.y - bounds.top }

  // This names the one heap that `is_readable` asks for.
  prove mark_at(rows, heap.x, heap.y) == 'H'
  prove every square: Square {
    if mark_at(rows, square.x, square.y) != ' ' {
      stands_for(mark_at(rows, square.x, square.y), grounds, Square {
        x: square.x + bounds.left,
        y: square.y + bounds.top,
      })
    }
  }
}
