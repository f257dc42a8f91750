import ./test_helpers/lawns { at, drawn, steps, walked }

test "the way to the heap keeps to cut ground, even if that's longer" {
  route = walked(drawn(["H..", "...", "..."]), "EESSWW")
  expect way_to_heap(route) == steps("EENNWW")
}

test "after a one-way slope, the way to the heap cuts as little as it can" {
  circuit = ["H>.", "=#.", "=<."]
  expect way_to_heap(walked(drawn(circuit, bag_size: 5), "E")) == steps("ESSWWNN")
  expect way_to_heap(walked(drawn(circuit, bag_size: 4), "E")) is none
}

test "a way takes as few turns as it can" {
  route = walked(drawn(["H===", "====", "===="]), "S")
  expect way_to(route, at(3, 2), _ => true) == steps("SEEE")
}

test "a way goes around beds, forbidden slopes and squares that aren't open" {
  expect way_to(walked(drawn(["H#=", "=|=", "==="])), at(2, 0), _ => true) == steps("SSEENN")
  expect way_to(walked(drawn(["H=="])), at(2, 0), square => square != at(1, 0)) is none
}

test "the nearest goal is the nearest by walking" {
  route = walked(drawn(["H#.", "=#=", "===", ".  "]))
  expect nearest(route, square => route.is_uncut(square), _ => true) == at(0, 3)
  expect nearest(route, _ => true, _ => true) == route.at
}
