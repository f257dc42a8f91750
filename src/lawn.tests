import ./test_helpers/lawns { SmallGrounds, at, drawn, lawn_with, route_of }

test "a step is stopped if the rules refuse it, or if the mower couldn't come back" {
  expect lawn_with(drawn(["H#"])).stop_for(:east) == :refused(:blocked(:bed))
  expect lawn_with(drawn(["H>."])).stop_for(:east) == :no_way_back
  circuit = drawn([".H>.", " =#.", " =<."], bag_size: 5)
  expect lawn_with(circuit).stop_for(:east) is none
  expect lawn_with(circuit, walk: "W").stop_for(:east) is none
  expect lawn_with(drawn(["H.>.", " =#.", " =<."], bag_size: 5), walk: "E").stop_for(:east)
    == :no_way_back
}

test "a walk is cut back to the last place with a way back" {
  expect lawn_with(drawn(["H..#."]), walk: "EEEE").plan.walk == route_of("EE")
  expect lawn_with(drawn(["H..>."]), walk: "EEEE").plan.walk == route_of("EE")
  expect lawn_with(drawn(["H#"]), walk: "E").plan.walk == route_of("")
}

test "the numbered map follows the grounds" {
  var lawn = lawn_with(drawn(["H.", ".."]), kept: ["ESWN", "SENWEW"])
  original = lawn.plan
  expect lawn.numbered_map()
    .starts_with("Route 1, page 1 of 1\n\nRoute 1, chosen for the shortest time\n")

  // Route 1 goes south from the square that becomes a slope.
  lawn.change_to(Plan { ..original, grounds: Frozen.of(drawn(["H^", ".."])) })
  expect lawn.kept[0] is :stops(:refused(:blocked(:slope)))
  expect lawn.numbered_map().starts_with("Route 2,")

  lawn.change_to(Plan { ..original, grounds: Frozen.of(drawn(["H.", ".."], bag_size: 2)) })
  expect lawn.numbered_map() == "There's no kept route that fits the grounds.\n"

  lawn.change_to(original)
  expect lawn.best() == 0
}

test "the track shows where the mower came and went" {
  marks = lawn_with(drawn(["H.", ".."]), walk: "ESN").walk.track.marks[at(1, 0)]
  expect marks.passes == 2
  expect Direction.all.filter(side => marks.has_side(side)) == [:south, :west]
}

type Change = redraw(SmallGrounds) | walk(List<Direction>) | keep | drop_first

test "a lawn that's changed is the same as one made afresh" (changes: List<Change>) {
  var lawn = lawn_with(drawn(["...", ".H.", "..."], bag_size: 3))
  for change in changes {
    var plan = lawn.plan
    match change {
      :redraw(small) => plan.grounds = Frozen.of(small.grounds())
      :walk(directions) => plan.walk = Frozen.of(directions)
      :keep => plan.kept.push(plan.walk)
      :drop_first => if not plan.kept.is_empty() { _ = plan.kept.remove(0) }
    }

    lawn.change_to(copy plan)
    expect lawn == Lawn.new(plan)
  }
}
