import ./test_helpers/lawns { drawn, steps, walked }

test "only the first pass over a square adds clippings" {
  route = walked(drawn(["H..."]), "EEWEE")
  expect route.load == 3 and route.cut.size == 3 and route.repeats == 2
}

test "a path adds no clippings, and isn't repeated ground" {
  route = walked(drawn(["H==."]), "EEEWW")
  expect route.load == 1 and route.repeats == 0
}

test "a corner is one turn, an about-turn is two, and setting off is none" {
  grounds = drawn(["H..", "..."])
  expect walked(grounds, "EE").turns == 0
  expect walked(grounds, "EES").turns == 1
  expect walked(grounds, "EEW").turns == 2
}

test "the heap empties the bag, and it's a trip only if there was something in it" {
  route = walked(drawn(["H."]), "EWEW")
  expect route.load == 0 and route.trips == 1
}

test "with a full bag, the mower can only go over cut ground" {
  var route = walked(drawn(["H..."], bag_size: 2), "EE")
  expect route.step(:east) fails :bag_full
  route.follow(steps("WWEEE"))
  expect route.load == 1 and route.cut.size == 3
}

test "following stops at the first step that's refused" {
  var route = walked(drawn(["H.>."]))
  expect route.follow(steps("EEEWW")) fails :blocked(:slope)
  expect route.steps() == steps("EEE")
}
