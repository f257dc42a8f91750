// Why the survey is right.
part of reach

// ## Nothing that's left out can be reached

spec fn is_closed(grounds: Grounds, region: Region) -> Bool {
  region.inside.has(grounds.heap)
    and region.room_from(grounds, grounds.heap) == 0
    and every from: Square {
      every to: Square {
        if rules.can_stand_on(grounds, from) and rules.is_safe_step(grounds, from, to) {
          region.is_no_shortcut(grounds, from, to)
        }
      }
    }
}

// Once a trail has been outside a closed region, its bag is always too full to get back to the
// heap, both from where the mower is and from every outside square that it has cleared.
proof fn no_return(grounds: Grounds, region: Region, trail: [Square]) {
  require is_closed(grounds, region)
  claim if rules.is_legal(grounds, trail) {
    rules.can_stand_on(grounds, trail[trail.size - 1]) and every square in trail {
      if not region.inside.has(square) {
        room = grounds.bag_size - rules.clippings(grounds, trail)
        room >= 0
          and region.room_from(grounds, square) > room
          and region.room_from(grounds, trail[trail.size - 1]) > room
      }
    }
  }

  if trail.size > 1 { no_return(grounds, region, trail[..trail.size - 1]) }
}

// ## A flood finds just the squares that have a way

// Each square but the first was stepped to from an earlier one.
spec fn is_grown_from(
  squares: [Square],
  start: Square,
  can_step: fn(Square, Direction) -> Bool,
) -> Bool {
  squares.first() == start and every i in 1..squares.size {
    any j in 0..i {
      any direction: Direction {
        rules.neighbor(squares[j], direction) == squares[i] and can_step(squares[j], direction)
      }
    }
  }
}

spec fn is_surrounded(
  square: Square,
  found: Set<Square>,
  can_step: fn(Square, Direction) -> Bool,
) -> Bool {
  every direction: Direction {
    if can_step(square, direction) { found.has(rules.neighbor(square, direction)) }
  }
}

proof fn leads_by(grounds: Grounds, way: Trail, from: Square, to: Square) {
  require rules.is_way(grounds, way.squares, from, to)
  claim rules.leads_to(grounds, from, to)
}

proof fn add_last_step(grounds: Grounds, a: Square, b: Square) {
  require rules.leads_to(grounds, grounds.heap, a), rules.is_safe_step(grounds, a, b)
  claim rules.leads_to(grounds, grounds.heap, b)

  prove every way: Trail {
    if rules.is_way(grounds, way.squares, grounds.heap, a) {
      rules.leads_to(grounds, grounds.heap, b)
    }
  } by {
    leads_by(grounds, Trail { squares: way.squares + [b] }, grounds.heap, b)
  }
}

proof fn add_first_step(grounds: Grounds, a: Square, b: Square) {
  require rules.can_stand_on(grounds, a),
    rules.is_safe_step(grounds, a, b),
    rules.leads_to(grounds, b, grounds.heap)
  claim rules.leads_to(grounds, a, grounds.heap)

  prove every way: Trail {
    if rules.is_way(grounds, way.squares, b, grounds.heap) {
      rules.leads_to(grounds, a, grounds.heap)
    }
  } by {
    leads_by(grounds, Trail { squares: [a] + way.squares }, a, grounds.heap)
  }
}

proof fn all_have_ways_in(grounds: Grounds, squares: [Square]) {
  require squares.first() == grounds.heap
  require every i in 1..squares.size {
    any j in 0..i { rules.is_safe_step(grounds, squares[j], squares[i]) }
  }

  claim every square in squares {
    rules.can_stand_on(grounds, square) and rules.leads_to(grounds, grounds.heap, square)
  }

  last = squares.size - 1
  if last == 0 {
    leads_by(grounds, Trail { squares }, grounds.heap, grounds.heap)
  } else {
    all_have_ways_in(grounds, squares[..last])
    prove every j in 0..last {
      if rules.is_safe_step(grounds, squares[j], squares[last]) {
        rules.leads_to(grounds, grounds.heap, squares[last])
      }
    } by {
      add_last_step(grounds, squares[j], squares[last])
    }
  }
}

proof fn all_have_ways_back(grounds: Grounds, squares: [Square]) {
  require squares.first() == grounds.heap
  require every i in 1..squares.size { rules.can_stand_on(grounds, squares[i]) }
  require every i in 1..squares.size {
    any j in 0..i {
      not rules.can_stand_on(grounds, squares[j])
        or rules.is_safe_step(grounds, squares[i], squares[j])
    }
  }

  claim every square in squares { rules.leads_to(grounds, square, grounds.heap) }

  last = squares.size - 1
  if last == 0 {
    leads_by(grounds, Trail { squares }, grounds.heap, grounds.heap)
  } else {
    all_have_ways_back(grounds, squares[..last])
    prove every j in 0..last {
      if rules.is_safe_step(grounds, squares[last], squares[j]) {
        rules.leads_to(grounds, squares[last], grounds.heap)
      }
    } by {
      add_first_step(grounds, squares[last], squares[j])
    }
  }
}

proof fn no_other_way_in(grounds: Grounds, found: Set<Square>) {
  require found.has(grounds.heap)
  require every from in found {
    every to: Square {
      if rules.is_safe_step(grounds, from, to) { found.has(to) }
    }
  }

  claim every square: Square {
    if rules.leads_to(grounds, grounds.heap, square) { found.has(square) }
  } by {
    prove every way: Trail {
      if rules.is_way(grounds, way.squares, grounds.heap, square) {
        every i in 0..way.squares.size { found.has(way.squares[i]) }
      }
    }
  }
}

proof fn no_other_way_back(grounds: Grounds, found: Set<Square>) {
  require found.has(grounds.heap)
  require every to in found {
    every from: Square {
      if rules.can_stand_on(grounds, from) and rules.is_safe_step(grounds, from, to) {
        found.has(from)
      }
    }
  }

  claim every square: Square {
    if rules.leads_to(grounds, square, grounds.heap) { found.has(square) }
  } by {
    prove every way: Trail {
      if rules.is_way(grounds, way.squares, square, grounds.heap) { found.has(square) }
    } by {
      back_along(grounds, found, way.squares, square)
    }
  }
}

proof fn back_along(grounds: Grounds, found: Set<Square>, way: [Square], square: Square) {
  require found.has(grounds.heap), rules.is_way(grounds, way, square, grounds.heap)
  require every to in found {
    every from: Square {
      if rules.can_stand_on(grounds, from) and rules.is_safe_step(grounds, from, to) {
        found.has(from)
      }
    }
  }

  claim found.has(square)

  if way.size > 1 { back_along(grounds, found, way[1..], way[1]) }
}
