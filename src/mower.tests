import ./reach { survey }
import ./test_helpers/lawns { at, drawn, steps, walked }

fn after_cutting(take route: Route, target: Square) -> Route {
  reach = survey(route.grounds)
  var mower = Mower.take_over(route) else panic("it's stranded")
  mower.cut(target, reach)
  mower.go_to_heap()
  mower.route
}

test "a far square takes several trips" {
  route = after_cutting(walked(drawn(["H....."], bag_size: 2)), at(5, 0))
  expect route.steps() == steps("EEWWEEEEWWWWEEEEEWWWWW") and route.trips == 3
}

test "the bag is emptied before a one-way loop that needs all of it" {
  grounds = drawn([".H>.", " =#.", " =<."], bag_size: 5)
  expect after_cutting(walked(grounds, "W"), at(2, 0)).steps() == steps("WEEESSWWNN")
}

test "the way back is cut first if it's too long for the bag" {
  route = after_cutting(walked(drawn(["H>.", ".#.", "..."], bag_size: 2)), at(1, 0))
  expect route.cut.size == 7 and route.is_at_heap()
}

test "a stranded mower can't be taken over" {
  expect Mower.take_over(walked(drawn(["H>."]), "E")) is none
  expect Mower.take_over(walked(drawn(["H>.", "=#.", "=<."], bag_size: 4), "E")) is none
}
