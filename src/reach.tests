import ./test_helpers/lawns { at, drawn }

test "a lawn that's walled off has no way in, unless a path leads there" {
  reach = survey(drawn(["H.#.", ".   ", "===."]))
  expect reach.reason(at(3, 0)) == :no_way_in and reach.out_of_reach_count() == 1
  expect reach.has(at(3, 2))
}

test "a slope can be out of reach from one side only" {
  expect survey(drawn(["H|"])).reason(at(1, 0)) == :no_way_in
  expect survey(drawn(["H|", ".."])).has(at(1, 0))
}

test "a one-way slope into a dead end has no way back" {
  reach = survey(drawn(["H.>."]))
  expect reach.has(at(1, 0))
  expect reach.reason(at(2, 0)) == :no_way_back and reach.reason(at(3, 0)) == :no_way_back
}

test "a one-way loop can be reached only if it fits in the bag" {
  circuit = ["H>.", "=#.", "=<."]
  expect survey(drawn(circuit, bag_size: 5)).out_of_reach_count() == 0
  reach = survey(drawn(circuit, bag_size: 4))
  expect reach.out_of_reach_count() == 5 and reach.reason(at(2, 1)) == :bag_too_small
}

test "a loop fits once its two-way part has been cut from the other end" {
  expect survey(drawn(["H>.", ".#.", "..."], bag_size: 1)).out_of_reach_count() == 0
}

test "cutting one loop can make room for the next" {
  loops = ["H>>>=", "=#v#v", "=<<<="]
  expect survey(drawn(loops, bag_size: 5)).out_of_reach_count() == 0
  expect survey(drawn(loops, bag_size: 4)).out_of_reach_count() == 8
}
