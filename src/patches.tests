import ./test_helpers/lawns { SmallGrounds, drawn }

fn grass_of(grounds: Grounds) -> Set<Square> {
  Set.of(grounds.squares.keys().filter(square => grounds.is_grass(square)))
}

// Each patch's axis, and the lengths of its lanes.
fn shapes(rows: [Str], grain: Grain) -> List<(Axis, List<Int>)> {
  grounds = drawn(rows)
  divide(grounds, grass_of(grounds), grain)
    .map(patch => { (patch.lanes[0].axis, patch.lanes.map(lane => lane.length)) })
}

test "a rectangle is one patch, mown the long way unless the grain says otherwise" {
  rows = ["H....", " ...."]
  expect shapes(rows, :longest) == [(:east_west, [4, 4])]
  expect shapes(rows, :north_south) == [(:north_south, [2, 2, 2, 2])]
}

test "each arm of an L is mown along its length" {
  rows = ["H.......", " .......", " ..", " ..", " ..", " .."]
  expect shapes(rows, :longest) == [(:east_west, [7, 7]), (:north_south, [4, 4])]
}

test "a slanting edge stays in one patch, and a bed splits it" {
  expect shapes(["H....", " .....", " ......"], :east_west) == [(:east_west, [4, 5, 6])]
  expect shapes(["H.......", " ...#...", " ...#..."], :east_west)
    == [(:east_west, [7]), (:east_west, [3, 3]), (:east_west, [3, 3])]
}

test "lanes on a slope run the way that it allows, and one-way only if they must" {
  expect shapes(["H|||", " |||"], each(Grain.all)) == [(:north_south, [2, 2, 2])]
  expect shapes(["H>>>", " >>>"], each(Grain.all)) == [(:north_south, [2, 2, 2])]
  expect shapes(["H>>>"], each(Grain.all)) == [(:east_west, [3])]
}

test "every square is in exactly one lane" (small: SmallGrounds, grain: Grain) {
  grounds = small.grounds()
  grass = grass_of(grounds)
  lanes = divide(grounds, grass, grain).flat_map(patch => patch.lanes)
  squares = lanes.flat_map(lane => lane.squares())
  expect squares.size == grass.size and Set.of(squares) == grass
}
