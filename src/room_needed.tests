import random
import ./test_helpers/lawns { Attempt, at, drawn, hilly, walked, wander }

fn measured(route: Route) -> RoomNeeded {
  var needed = RoomNeeded.new()
  needed.catch_up(route)
  needed
}

test "a step needs room for itself and for the way back" {
  needed = measured(walked(drawn(["H>.", "=#.", "=<."])))
  expect needed.to_enter(at(1, 0)) == 5 and needed.to_enter(at(0, 1)) == 0
  expect measured(walked(drawn(["H>."]))).to_enter(at(1, 0)) is none
}

test "a square is left out until a whole bag is enough" {
  grounds = drawn(["H..."], bag_size: 2)
  var needed = measured(walked(grounds))
  expect needed.to_enter(at(2, 0)) == 2 and needed.to_enter(at(3, 0)) is none
  needed.catch_up(walked(grounds, "E"))
  expect needed.to_enter(at(2, 0)) == 1 and needed.to_enter(at(3, 0)) == 2
}

test "mended answers are those of a fresh search, and agree with the proved one" (seed: u64) {
  var rng = random.new(seed)
  start = walked(hilly(edit rng))
  var needed = RoomNeeded.new()
  for Attempt { before, after, is_safe, .. } in wander(edit rng, start, 150).1 {
    if rng.below(3) != 0 { continue }
    needed.catch_up(before)
    expect needed == measured(before)
    expect (needed.to_enter(after.at) is some(room) and room <= before.room()) == is_safe
  }
}
