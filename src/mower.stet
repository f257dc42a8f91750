// Drives a route from square to square, and never takes a step that it couldn't get back from.
import ./reach { Reach }
import ./room_needed { RoomNeeded }
import ./route { Route }
import ./search
import ./square { Direction, Square, opposite }

pub type Mower {
  pub readonly route: Route,
  // Enough room in the bag to get to the heap from here, and perhaps more. With it, a two-way step
  // seldom has to bring `room_needed` up to date.
  reserve: Int,
  room_needed: RoomNeeded,
}

// Returns none if the route has stranded the mower.
pub fn Mower.take_over(take route: Route) -> Mower? {
  var room_needed = RoomNeeded.new()
  room_needed.catch_up(route)
  reserve = try room_needed.to_enter(route.at)
  if reserve > route.room() { none } else { Mower { route, reserve, room_needed } }
}

type Holdup = bag_too_full | bag_too_small

fn Mower.step(edit self, direction: Direction) fails Holdup {
  square = @route.at.next(direction)
  clippings = if @route.is_uncut(square) { 1 } else { 0 }
  can_step_back = @route.grounds.allows(square, opposite(direction))
  needed = if can_step_back and (@reserve == 0 or clippings + @reserve <= @route.room()) {
    clippings + @reserve
  } else {
    @room_needed.catch_up(@route)
    @room_needed.to_enter(square) else fail Holdup.bag_too_small
  }

  if needed > @route.room() { fail Holdup.bag_too_full }
  @route.step(direction) catch _ { panic("a search only takes steps that the grounds allow") }
  @reserve = needed - clippings
}

fn Mower.follow(edit self, way: [Direction]) fails Holdup {
  for direction in way { @step(direction) }
}

pub fn Mower.go_to_heap(edit self) {
  way = search.way_to_heap(@route) else panic("every step leaves a way back")
  @route.follow(way) catch _ { panic("the way back fits in the bag") }
  @reserve = 0
}

// Gets `target` cut, with as many trips to the heap as that takes. It has to be within reach.
pub fn Mower.cut(edit self, target: Square, reach: Reach) {
  while @route.is_uncut(target) {
    if @route.room() == 0 { @go_to_heap() }
    @follow(@way_to(target, reach)) catch holdup {
      if holdup is :bag_too_small { @cut_what_fits(reach) }
      @go_to_heap()
    }
  }
}

fn Mower.way_to(self, target: Square, reach: Reach) -> List<Direction> {
  if @route.at.direction_to(target) is some(direction)
      and @route.grounds.allows(@route.at, direction) {
    return [direction]
  }

  search.way_to(@route, target, square => reach.has(square))
    else panic("the target is within reach")
}

// When the way back from a one-way slope is too long for the bag, other grass has to be cut first.
// This fills the bag with the nearest that it has room for.
fn Mower.cut_what_fits(edit self, reach: Reach) {
  for _ in 0..@route.room() {
    @room_needed.catch_up(@route)
    target = search.nearest(
      @route,
      square => @route.is_uncut(square),
      square => reach.has(square) and @has_room_to_enter(square),
    ) else break
    way = search.way_to(@route, target, square => not @route.is_uncut(square))
      else panic("the nearest grass is next to cut ground")
    @follow(way) catch _ { panic("the way back fits in the bag") }
  }

  if @route.load == 0 {
    panic("an empty bag has room for something while grass in reach is left")
  }
}

fn Mower.has_room_to_enter(self, square: Square) -> Bool {
  @room_needed.to_enter(square) is some(needed) and needed <= @route.room()
}
