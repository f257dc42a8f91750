import random
import ./test_helpers/lawns { any_direction, at, drawn, hilly, walked }
import ./way_back { has_way_back }

fn measured(route: Route) -> RoomNeeded {
  var needed = RoomNeeded.new()
  needed.catch_up(route)
  needed
}

test "a step needs room for itself and for the way back" {
  needed = measured(walked(drawn(["H>.", "=#.", "=<."])))
  expect needed.to_enter(at(1, 0)) == 5 and needed.to_enter(at(0, 1)) == 0
  expect measured(walked(drawn(["H>."]))).to_enter(at(1, 0)) is none
}

test "a square is left out until a whole bag is enough" {
  lawn = drawn(["H..."], bag_size: 2)
  var needed = measured(walked(lawn))
  expect needed.to_enter(at(2, 0)) == 2 and needed.to_enter(at(3, 0)) is none
  needed.catch_up(walked(lawn, "E"))
  expect needed.to_enter(at(2, 0)) == 1 and needed.to_enter(at(3, 0)) == 2
}

test "mended answers are those of a fresh search, and agree with the proved one" (seed: u64) {
  var rng = random.new(seed)
  var route = walked(hilly(edit rng)), needed = RoomNeeded.new()
  for _ in 0..150 {
    var further = copy route
    further.step(any_direction(edit rng)) catch _ { continue }
    is_safe = has_way_back(further)
    if rng.below(3) == 0 {
      needed.catch_up(route)
      expect needed == measured(route)
      expect (needed.to_enter(further.at) is some(room) and room <= route.room()) == is_safe
    }

    if is_safe { route = further }
  }
}
