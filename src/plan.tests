import ./test_helpers/lawns { drawn, steps }

test "a file is read as the README describes it" {
  plan =
    Plan.decode(`{"bag_size": 7, "map": [" H.#", "=5a8"], "routes": ["EW"], "best_by": "turns"}`)
  expect plan == Plan {
    grounds: Frozen.of(drawn([" H.#", "=-|>"], bag_size: 7)),
    kept: [Frozen.of(steps("EW"))],
    best_by: :turns,
  }
}

test "the heap stands on grass in a new lawn, and in a file that doesn't say" {
  expect Plan.starter().grounds.under_heap == :grass
  expect Plan.decode(`{"bag_size": 1, "map": ["=H#"]}`).grounds.under_heap == :grass
}

test "the paper is upright in a new lawn, and in a file that doesn't say" {
  expect Plan.starter().paper == :upright
  expect Plan.decode(`{"bag_size": 1, "map": ["H"]}`).paper == :upright
  expect Plan.decode(`{"bag_size": 1, "map": ["H"], "paper": "sideways"}`).paper == :sideways
}

test "what's under the heap has the same mark as on the map" {
  mark = each(".", "#", "=", "5", " ")
  plan = Plan.decode("\{\"bag_size\": 1, \"map\": [\"H{mark}\"], \"under_heap\": \"{mark}\"}")
  expect plan.grounds.under_heap == plan.grounds.squares.get(Square { x: 1, y: 0 })
}

// A round trip can't tell if the writer and the reader change together, which would turn the slopes
// in last week's file.
test "each direction keeps its bit in a slope's digit" {
  (digit, direction) = each(("1", Direction.north), ("2", :east), ("4", :south), ("8", :west))
  plan = Plan.decode("\{\"bag_size\": 1, \"map\": [\"H{digit}\"]}")
  expect plan.grounds.squares[Square { x: 1, y: 0 }] is :slope(forbidden)
    and forbidden.directions() == [direction]
  expect plan.encode().contains("\"H{digit}\"")
}

test "a plan reads back the same" (
  squares: [Ground?; 12],
  bag_size: BagSize,
  walk: List<Direction>,
  kept: List<List<Direction>>,
  best_by: Measure,
  paper: Paper,
) {
  var grounds = Grounds.new(Map(), Square { x: 0, y: 0 }, bag_size)
  for i, ground in squares {
    square = Square { x: i % 4, y: i / 4 }
    grounds.paint(Area.between(square, square), ground)
  }

  plan = Plan {
    grounds: Frozen.of(grounds),
    walk: Frozen.of(walk),
    kept: kept.map(route => Frozen.of(route)),
    best_by,
    paper,
  }

  expect Plan.decode(plan.encode()) == plan
}

test "a map that has grown north and west is saved from its new corner" {
  var grounds = drawn(["H."])
  grounds.paint(Area { left: -2, top: -1, right: -2, bottom: -1 }, :bed)
  expect Plan.decode(Plan { grounds: Frozen.of(grounds) }.encode()).grounds.value
    == drawn(["#", "  H."])
}

test "a damaged file is refused" {
  contents = each(
    "",
    `{"bag_size": 0, "map": ["H"]}`,
    `{"bag_size": 9223372036854775807, "map": ["H"]}`,
    `{"bag_size": 1, "map": []}`,
    `{"bag_size": 1, "map": ["HH"]}`,
    `{"bag_size": 1, "map": ["H?"]}`,
    `{"bag_size": 1, "map": ["H"], "under_heap": "H"}`,
    `{"bag_size": 1, "map": ["H"], "under_heap": ""}`,
    `{"bag_size": 1, "map": ["H"], "under_heap": ".."}`,
    `{"bag_size": 1, "map": ["H"], "walk": "up"}`,
    `{"bag_size": 1, "map": ["H"], "paper": "square"}`,
    `{"bag_size": 1, "map": ["H"], "from_a_later_version": 1}`,
  )
  expect Plan.decode(contents) fails Damaged { .. }
}
