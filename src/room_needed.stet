// How much room in the bag it takes to get to the heap from each square.
//
// The planner asks at every one-way step, which is too often to search afresh. Cutting a square can
// only lower an answer, so one search back from the heap is mended as the route grows.
import ./route { Route }
import ./square { Direction, Square }

pub type RoomNeeded {
  // A square is left out if a whole bag isn't enough.
  least: Map<Square, Int> = Map(),
  // How many squares of the route's trail have been allowed for.
  trail_size: Size = 0,
}

pub fn RoomNeeded.new() -> RoomNeeded { RoomNeeded {} }

// The least room that it takes to step onto `square`, and then get to the heap, as of the last
// `catch_up`. Returns none if a whole bag isn't enough.
pub fn RoomNeeded.to_enter(self, square: Square) -> Int? { @least.get(square) }

// Some room that's enough to get to the heap once the mower is on `square`.
data Offer { square: Square, room_after: Int }

fn is_leaner(a: Offer, b: Offer) -> Bool { a.room_after < b.room_after }

// `route` has to carry on from the one that was last given.
pub fn RoomNeeded.catch_up(edit self, route: Route) {
  grounds = route.grounds
  var offers = Heap<Offer>()
  offers.push(Offer { square: grounds.heap, room_after: 0 }, is_leaner)
  for square in route.trail[@trail_size..] {
    for direction in Direction.all {
      if grounds.allows(square, direction) and @to_enter(square.next(direction)) is some(room) {
        @offer(route, Offer { square, room_after: room }, edit offers)
      }
    }
  }

  @trail_size = route.trail.size
  while offers.pop(is_leaner) is some(offer) {
    room = @improvement(route, offer) else continue
    @least[offer.square] = room
    for side in Direction.all {
      if grounds.allows_from(offer.square, side) {
        @offer(route, Offer { square: offer.square.next(side), room_after: room }, edit offers)
      }
    }
  }
}

fn RoomNeeded.offer(self, route: Route, offer: Offer, edit offers: Heap<Offer>) {
  if @improvement(route, offer) is not none { offers.push(offer, is_leaner) }
}

// The room that it takes to enter the offer's square, if that fits the bag and is the least yet.
fn RoomNeeded.improvement(self, route: Route, offer: Offer) -> Int? {
  room = offer.room_after + if route.is_uncut(offer.square) { 1 } else { 0 }
  known = @to_enter(offer.square) else (route.grounds.bag_size + 1)
  if room < known { room } else { none }
}
