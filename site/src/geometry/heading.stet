// The directions that a hinge or a track can take. They're about 7.5° apart, and each is a whole
// step on the grid, so a line along one is exact.
import ./grid { Point }

pub const quarter_turn = 12
pub const half_turn = 24

// 0 runs to the right, and the rest follow clockwise, stopping just short of the left.
pub type Heading = Int where 0 <= it < half_turn

const first_quarter: List<Point> = [
  Point(1, 0), Point(8, 1), Point(4, 1), Point(5, 2), Point(7, 4), Point(4, 3),
  Point(1, 1), Point(3, 4), Point(4, 7), Point(2, 5), Point(1, 4), Point(1, 8),
]

pub fn step(heading: Heading) -> Point {
  claim result.y > 0 or (result.y == 0 and result.x > 0)

  first_quarter[heading % quarter_turn].turned(heading / quarter_turn)
}

// A line is the same after half a turn, so the headings go round.
pub fn tilted(heading: Heading, notches: Int) -> Heading {
  (heading + notches).floor_mod(half_turn)
}

test "each heading is within a degree of an even spacing" (heading: Heading) {
  degrees = F64(step(heading).y).atan2(F64(step(heading).x)).to_degrees()
  expect degrees.is_near(7.5 * F64(heading), 1.0)
}
