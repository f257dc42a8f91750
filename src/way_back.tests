import random
import ./mower { Mower }
import ./search
import ./test_helpers/lawns { Attempt, drawn, hilly, steps, walked, wander }

test "there's a way back from the heap, and over cut ground with a full bag" {
  expect has_way_back(walked(drawn(["H"])))
  expect has_way_back(walked(drawn(["H..."], bag_size: 2), "EE"))
}

test "there's none from a one-way dead end" { expect not has_way_back(walked(drawn(["H>."]), "E")) }

test "the way back can fill the bag, but not overfill it" {
  circuit = ["H>.", "=#.", "=<."]
  expect has_way_back(walked(drawn(circuit, bag_size: 5), "E"))
  expect not has_way_back(walked(drawn(circuit, bag_size: 4), "E"))
}

test "a long way back by the path counts when the short one over grass doesn't fit" {
  expect has_way_back(walked(drawn(["===", "=#=", "H>=", ".. "], bag_size: 1), "E"))
  expect not has_way_back(walked(drawn(["=#=", "=#=", "H>=", ".. "], bag_size: 1), "E"))
}

// The key `h` and the planner both panic if their own search misses a way back.
test "the quick searches find a way back just when there is one" {
  var rng = random.new(2), stranded = 0, safe = 0
  for _ in 0..150 {
    start = walked(hilly(edit rng))
    for Attempt { after, is_safe, .. } in wander(edit rng, start, 100).1 {
      way = search.way_to_heap(after)
      expect (way is not none) == is_safe and (Mower.take_over(after) is not none) == is_safe
      if way is some(steps) {
        var home = copy after
        home.follow(steps)
        expect home.is_at_heap()
        safe += 1
      } else {
        stranded += 1
      }
    }
  }

  expect stranded > 100 and safe > 1000
}
