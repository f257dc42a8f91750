import ./grounds { Ground }
import ./test_helpers/lawns { at, drawn, lawn_with }

// What the Walk screen has in the middle of a lawn, with this ground there.
fn middle_marks(rows: [Str], ground: Ground?, walk: Str = "") -> Text {
  var grounds = drawn(rows)
  grounds.paint(Area.between(at(1, 1), at(1, 1)), ground)
  lawn = lawn_with(grounds, walk: walk)
  walk_cell(lawn.walk, lawn.reach, at(1, 1)).marks
}

test "no two kinds of uncut square look the same without color" {
  open = ["H..", "...", "..."]
  var to_cut: List<Ground> = [:grass]
  for digit in 0..16 {
    var forbidden = Forbidden {}
    for side in Direction.all {
      if (digit & (1 << Int(side))) != 0 { forbidden.toggle(side) }
    }

    to_cut.push(:slope(forbidden))
  }

  var kinds: List<Text> = [heap.marks, bed.marks, path.marks, middle_marks(open, none)]
  for ground in to_cut {
    kinds.push(middle_marks(["H"], ground))  // out of reach

    // A slope that forbids every direction is always out of reach.
    if ground is :slope(forbidden) and forbidden.directions().size == 4 { continue }
    kinds.push(middle_marks(open, ground))
    kinds.push(middle_marks(open, ground, walk: "EESSWWNN"))  // left behind
  }

  for marks in kinds {
    expect marks.char_count() == 2 and kinds.count(other => other == marks) == 1
  }
}

test "a slope that's out of reach still shows the ways that it may be crossed" {
  (forbidden, marks) = each(
    (Forbidden {}, "x┼"),
    (Forbidden { north: true }, "x┬"),
    (Forbidden { east: true }, "x┤"),
    (Forbidden { east: true, west: true }, "x↕"),
    (Forbidden { south: true, west: true }, "x↗"),
    (Forbidden { north: true, east: true, south: true }, "x←"),
  )
  expect middle_marks(["H"], :slope(forbidden)) == marks
}
