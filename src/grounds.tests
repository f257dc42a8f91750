import ./test_helpers/lawns { at, drawn }

test "the edge and a bed stop the mower, and a path doesn't" {
  grounds = drawn(["#H=", " . "])
  expect grounds.obstacle(grounds.heap, :north) == :edge
    and grounds.obstacle(grounds.heap, :west) == :bed
  expect grounds.allows(grounds.heap, :east) and grounds.allows(grounds.heap, :south)
  expect grounds.obstacle(at(1, 1), :east) == :edge
}

test "a forbidden direction stops a step onto a slope, and a step off it" {
  grounds = drawn(["H>."])
  expect grounds.allows(at(0, 0), :east) and grounds.allows(at(1, 0), :east)
  expect grounds.obstacle(at(2, 0), :west) == :slope and grounds.obstacle(at(1, 0), :west) == :slope
}

test "painting and erasing go under the heap" {
  var grounds = drawn(["H..", "..."])
  grounds.paint(Area.between(at(1, 1), at(0, 0)), :bed)
  expect grounds == drawn(["H#.", "##."], under_heap: :bed)
  grounds.paint(grounds.bounds(), none)
  expect grounds == drawn(["H"], under_heap: none)
}

test "the map grows wherever it's painted" {
  var grounds = drawn(["H-"])
  grounds.paint(Area.between(at(-2, -1), at(-1, -1)), :grass)
  expect grounds.bounds() == Area { left: -2, top: -1, right: 1, bottom: 0 }
  expect grounds.grass_count() == 3
}

test "the heap only covers its square" {
  var grounds = drawn(["H#"])
  grounds.move_heap(at(1, 0))
  expect grounds == drawn([".H"], under_heap: :bed)
  grounds.move_heap(at(1, 0))
  expect grounds == drawn([".H"], under_heap: :bed)
}

test "a slope under the heap forbids nothing, and has nothing to cut" {
  var grounds = drawn(["H|."])
  grounds.move_heap(at(1, 0))
  expect grounds.allows(at(0, 0), :east) and grounds.allows(at(1, 0), :east)
  expect grounds.grass_count() == 2
}
