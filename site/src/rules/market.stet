// What a puzzle gives the player: a track, and the baskets, lampposts and posts around it.
import ../geometry/grid { Point }
import ../geometry/heading { Heading }
import ../geometry/region { Region }
import ../geometry/shape { Shape }
import ../geometry/side { Side }
import ./canopy { Canopy }
import ./cloth { Cloth }
import ./rigging { Rigging }

pub const track_width = 10
pub const basket_width = 4
pub const lamppost_width = 3
pub const post_width = 2

pub data Market {
  name: Text = "",
  tip: Text = "",
  track: Track,
  baskets: List<Point> = [],
  lampposts: List<Point> = [],
  awnings: List<Awning> = [],
}

// `start` is how the player finds the awning, and `solution` is its part in one plan that works.
pub data Awning { cloth: Cloth, post: Point, start: Rigging, solution: Rigging }

pub fn Awning.rigged(self, rigging: Rigging) -> Canopy {
  Canopy(@cloth.spread(rigging.center, rigging.turns), rigging.fixed_side(@post))
}

// The track has no ends, so a flap can't avoid it by leaving the picture.
pub data Track { through: Point, heading: Heading = 0 }

// The strip that the train needs to itself.
pub fn Track.ground(self) -> Shape {
  // A side's depth is a distance times the length of its step. With a long step, rounding the
  // margin hardly narrows a slanting track.
  step = heading.step(@heading)
  middle = Side.right_of(@through, Point(20 * step.x, 20 * step.y))
  margin = ((middle.a * middle.a + middle.b * middle.b) * track_width * track_width).isqrt() / 2
  Shape.of(Region { sides: [widened(middle, margin), widened(middle.opposite(), margin)] })
}

fn widened(side: Side, margin: Int) -> Side { Side { ..side, c: side.c + margin } }

pub fn Market.starting_plan(self) -> List<Rigging> { @awnings.map(awning => awning.start) }

pub fn Market.solution(self) -> List<Rigging> { @awnings.map(awning => awning.solution) }
