// Which squares a mower can get to and come back from.
//
// That depends only on the grounds, and not on the route so far, because cutting a square never
// makes another one harder to reach. Two-way steps are easy. After a one-way step, the way back may
// lead over uncut grass, which all has to fit in the bag.
part proofs/reach

import ./grounds { Grounds }
import ./rules { Trail }
import ./square { Direction, Square, opposite }

pub table Reason | text: Str {
  no_way_in      | "no way in"
  no_way_back    | "no way back to the heap"
  bag_too_small  | "the way back would overfill the bag"
}

// A square that's out of reach has just one true reason. With a way in and a way back, only the bag
// is left to blame.
pub spec fn true_reason(grounds: Grounds, square: Square) -> Reason {
  if not rules.leads_to(grounds, grounds.heap, square) { return :no_way_in }
  if not rules.leads_to(grounds, square, grounds.heap) { :no_way_back } else { :bag_too_small }
}

// The squares that can be reached, and the evidence that no others can.
data Region {
  inside: Set<Square>,
  // The least room in the bag that gets a mower from a square to the heap, once everything inside
  // is cut. A square is left out if a whole bag isn't enough.
  room_needed: Map<Square, Size>,
}

pub type Reach { region: Region, reasons: Map<Square, Reason> }

pub fn Reach.has(self, square: Square) -> Bool { @region.inside.has(square) }

// Returns none unless the square is grass that can't be reached.
pub fn Reach.reason(self, square: Square) -> Reason? { @reasons.get(square) }

pub fn Reach.out_of_reach_count(self) -> Size { @reasons.size }

pub fn survey(grounds: Grounds) -> Reach {
  // No legal trail that ends at the heap, however clever, visits a square that's left out.
  claim every trail: List<Square> {
    if rules.is_legal(grounds, trail) and trail.last() == grounds.heap {
      every square in trail { result.has(square) }
    }
  }

  // The grass that's left out is all given a reason, and nothing else is.
  claim every square: Square {
    (result.reason(square) is not none)
      == (rules.has_grass(grounds, square) and not result.has(square))
  }

  // Each reason is the true one.
  claim every square: Square {
    if result.reason(square) is some(reason) { reason == true_reason(grounds, square) }
  }

  region = largest_region(grounds)
  if not region.is_closed(grounds) { panic("the survey missed a square that can be reached") }
  prove every trail: List<Square> {
    if rules.is_legal(grounds, trail) and trail.last() == grounds.heap {
      every square in trail { region.inside.has(square) }
    }
  } by {
    no_return(grounds, region, trail)
  }

  reasons = reasons_outside(grounds, region.inside)
  Reach { region, reasons }
}

// Each round can open the way back from more one-way steps, so this goes on until nothing is added.
fn largest_region(grounds: Grounds) -> Region {
  var region = Region { inside: Set.of([grounds.heap]), room_needed: Map() }
  loop {
    size_before = region.inside.size
    region.room_needed = region.measure_room_needed(grounds)
    region.inside = flood(grounds.heap, (from, direction) => {
      to = from.next(direction)
      grounds.allows(from, direction)
        and (grounds.allows(to, opposite(direction))
          or region.room_to_enter(grounds, to) <= grounds.bag_size)
    })

    if region.inside.size == size_before { return region }
  }
}

// Returns the squares that can be got to from `start`.
fn flood(start: Square, can_step: fn(Square, Direction) -> Bool) -> Set<Square> {
  claim is_grown_from(result.keys(), start, can_step)
  claim every square in result { is_surrounded(square, result, can_step) }

  var found = Set.of([start]), waiting: List<Square> = [start]
  while waiting.pop() is some(from) {
    invariant is_grown_from(found.keys(), start, can_step)
    invariant every square in waiting { found.has(square) }
    invariant every square in found {
      waiting.has(square) or is_surrounded(square, found, can_step)
    }

    for done, direction in Direction.all {
      invariant found.has(from) and is_grown_from(found.keys(), start, can_step)
      invariant every square in waiting { found.has(square) }
      invariant every square in found {
        square == from or waiting.has(square) or is_surrounded(square, found, can_step)
      }

      invariant every side in Direction.all[..done] {
        if can_step(from, side) { found.has(rules.neighbor(from, side)) }
      }

      to = from.next(direction)
      if not found.has(to) and can_step(from, direction) {
        found.add(to)
        waiting.push(to)
      }
    }
  }

  found
}

// The squares that the mower could get to from the heap, if its bag never filled.
fn with_way_in(grounds: Grounds) -> Set<Square> {
  claim every square: Square {
    result.has(square) == rules.leads_to(grounds, grounds.heap, square)
  }

  found = flood(grounds.heap, (from, direction) => grounds.allows(from, direction))
  proof all_have_ways_in(grounds, found.keys())
  proof no_other_way_in(grounds, found)
  found
}

// The squares that it could get to the heap from.
fn with_way_back(grounds: Grounds) -> Set<Square> {
  claim every square: Square {
    result.has(square) == rules.leads_to(grounds, square, grounds.heap)
  }

  found = flood(grounds.heap, (to, side) => grounds.allows_from(to, side))
  proof all_have_ways_back(grounds, found.keys())
  proof no_other_way_back(grounds, found)
  found
}

fn Region.clippings_on(self, grounds: Grounds, square: Square) -> Size {
  if grounds.is_grass(square) and not @inside.has(square) { 1 } else { 0 }
}

fn Region.room_from(self, grounds: Grounds, square: Square) -> Int {
  @room_needed.get(square) else (grounds.bag_size + 1)
}

fn Region.room_to_enter(self, grounds: Grounds, square: Square) -> Int {
  @clippings_on(grounds, square) + @room_from(grounds, square)
}

// A breadth-first search backward from the heap, in which steps that add no clippings go first.
fn Region.measure_room_needed(self, grounds: Grounds) -> Map<Square, Size> {
  var needed = Map<Square, Size>(), waiting = Deque<(Square, Size)>()
  waiting.push_back((grounds.heap, 0))
  while waiting.pop_front() is some((to, room)) {
    if room > grounds.bag_size or needed.has(to) { continue }
    needed[to] = room
    adds_clippings = @clippings_on(grounds, to) > 0
    for side in Direction.all {
      from = to.next(side)
      if needed.has(from) or not grounds.allows_from(to, side) { continue }
      if adds_clippings {
        waiting.push_back((from, room + 1))
      } else {
        waiting.push_front((from, room))
      }
    }
  }

  needed
}

fn reasons_outside(grounds: Grounds, inside: Set<Square>) -> Map<Square, Reason> {
  claim every square: Square {
    result.has(square) == (rules.has_grass(grounds, square) and not inside.has(square))
  }

  claim every square, reason in result { reason == true_reason(grounds, square) }

  has_way_in = with_way_in(grounds)
  has_way_back = with_way_back(grounds)
  var reasons = Map<Square, Reason>()
  for square, _ in grounds.squares {
    if inside.has(square) or not grounds.is_grass(square) { continue }
    reasons[square] = if not has_way_in.has(square) {
      :no_way_in
    } else if not has_way_back.has(square) {
      :no_way_back
    } else {
      :bag_too_small
    }
  }

  reasons
}

// Checks the evidence, so that the search for it needs no proof.
fn Region.is_closed(self, grounds: Grounds) -> Bool {
  claim if result { is_closed(grounds, self) }

  @inside.has(grounds.heap)
    and @room_from(grounds, grounds.heap) == 0
    and grounds.squares.all((from, ground) => {
      ground is :bed
        or (@accounts_for(grounds, from, :north)
          and @accounts_for(grounds, from, :east)
          and @accounts_for(grounds, from, :south)
          and @accounts_for(grounds, from, :west))
    })
}

fn Region.accounts_for(self, grounds: Grounds, from: Square, direction: Direction) -> Bool {
  to = from.next(direction)
  not grounds.allows(from, direction) or @is_no_shortcut(grounds, from, to)
}

// A step isn't a cheaper way back than was measured, and if it leaves the region, a whole bag isn't
// enough to come back.
fn Region.is_no_shortcut(self, grounds: Grounds, from: Square, to: Square) -> Bool {
  room = @room_to_enter(grounds, to)
  is_leaving = @inside.has(from) and not @inside.has(to)
  @room_from(grounds, from) <= room and (not is_leaving or room > grounds.bag_size)
}
