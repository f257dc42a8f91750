// The marks that a route leaves on the ground.
import ./reach { Reach }
import ./route { Route }
import ./score
import ./square { Direction, Square, opposite }

// How often the mower has been on a square, and the sides that it came and went by.
pub data Marks { passes: Size = 0, sides: [Bool; 4] = [false; 4] }

pub fn Marks.has_side(self, side: Direction) -> Bool { @sides[Int(side)] }

pub data Track { marks: Map<Square, Marks>, strips_left_behind: Size }

pub fn Track.of(route: Route, reach: Reach) -> Track {
  var marks = Map<Square, Marks>()
  for i, direction in route.steps() {
    marks.get_or_insert(route.trail[i], Marks {}).sides[Int(direction)] = true
    edit entered = marks.get_or_insert(route.trail[i + 1], Marks {})
    entered.sides[Int(opposite(direction))] = true
    entered.passes += 1
  }

  Track { marks, strips_left_behind: score.strips_left_behind(route, reach) }
}
