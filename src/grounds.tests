import ./test_helpers/lawns { at, drawn }

test "the edge and a bed stop the mower, and a path doesn't" {
  lawn = drawn(["#H=", " . "])
  expect lawn.obstacle(lawn.heap, :north) == :edge and lawn.obstacle(lawn.heap, :west) == :bed
  expect lawn.allows(lawn.heap, :east) and lawn.allows(lawn.heap, :south)
  expect lawn.obstacle(at(1, 1), :east) == :edge
}

test "a forbidden direction stops a step onto a slope, and a step off it" {
  lawn = drawn(["H>."])
  expect lawn.allows(at(0, 0), :east) and lawn.allows(at(1, 0), :east)
  expect lawn.obstacle(at(2, 0), :west) == :slope and lawn.obstacle(at(1, 0), :west) == :slope
}

test "painting and erasing go under the heap" {
  var lawn = drawn(["H..", "..."])
  lawn.paint(Area.between(at(1, 1), at(0, 0)), :bed)
  expect lawn == drawn(["H#.", "##."], under_heap: :bed)
  lawn.paint(lawn.bounds(), none)
  expect lawn == drawn(["H"], under_heap: none)
}

test "the map grows wherever it's painted" {
  var lawn = drawn(["H-"])
  lawn.paint(Area.between(at(-2, -1), at(-1, -1)), :grass)
  expect lawn.bounds() == Area { left: -2, top: -1, right: 1, bottom: 0 }
  expect lawn.grass_count() == 3
}

test "the heap only covers its square" {
  var lawn = drawn(["H#"])
  lawn.move_heap(at(1, 0))
  expect lawn == drawn([".H"], under_heap: :bed)
  lawn.move_heap(at(1, 0))
  expect lawn == drawn([".H"], under_heap: :bed)
}

test "a slope under the heap forbids nothing, and has nothing to cut" {
  var lawn = drawn(["H|."])
  lawn.move_heap(at(1, 0))
  expect lawn.allows(at(0, 0), :east) and lawn.allows(at(1, 0), :east)
  expect lawn.grass_count() == 2
}
