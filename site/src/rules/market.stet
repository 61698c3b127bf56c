// What a puzzle gives the player: a track, and the baskets, lampposts and posts around it.
import ../geometry/grid { Point }
import ../geometry/heading { Heading }
import ../geometry/region { Region, surrounds }
import ../geometry/shape { Shape, contains }
import ../geometry/side { Side, Spot, rightward, spot_at }
import ./canopy { Canopy }
import ./cloth { Cloth, is_under }
import ./rigging { Rigging, is_fixed_side }

pub const track_width = 10
pub const basket_width = 4
pub const lamppost_width = 3
pub const post_width = 2

pub data Market {
  name: Text = "",
  tip: Text = "",
  track: Track,
  baskets: List<Point> = [],
  lampposts: List<Point> = [],
  awnings: List<Awning> = [],
}

// `start` is how the player finds the awning, and `solution` is its part in one plan that works.
pub data Awning { cloth: Cloth, post: Point, start: Rigging, solution: Rigging }

// Whether the canopy is this awning's cloth, where the rigging hangs it, with the rigging's hinge.
pub spec fn hangs_as_planned(canopy: Canopy, awning: Awning, rigging: Rigging) -> Bool {
  (every spot: Spot {
    contains(canopy.open, spot) == is_under(awning.cloth, rigging.center, rigging.turns, spot)
  })
    and match canopy.hinge {
      some(side) => is_fixed_side(side, rigging, awning.post)
      none => rigging.hinge is none
    }
}

pub fn Awning.rigged(self, rigging: Rigging) -> Canopy {
  claim hangs_as_planned(result, self, rigging)

  Canopy(@cloth.spread(rigging.center, rigging.turns), rigging.fixed_side(@post))
}

// The track has no ends, so a flap can't avoid it by leaving the picture.
pub data Track { through: Point, heading: Heading = 0 }

// Whether the spot is less than so many hundredths of a step from the track's middle line.
pub spec fn is_near_track(track: Track, hundredths: Int, spot: Spot) -> Bool {
  step = heading.step(track.heading)
  offset = 100 * rightward(track.through, step, spot)
  offset * offset < hundredths * hundredths * (step.x * step.x + step.y * step.y) * spot.w * spot.w
}

// The strip that the train needs to itself.
pub fn Track.ground(self) -> Shape {
  // It reaches 5 steps each way from the middle line, or less by at most a twentieth of a step.
  claim every spot: Spot {
    if contains(result, spot) { is_near_track(self, 500, spot) }
  }

  claim every spot: Spot {
    if is_near_track(self, 495, spot) { contains(result, spot) }
  }

  // A side's depth is a distance times the length of its step. With a long step, rounding the
  // margin hardly narrows a slanting track.
  step = heading.step(@heading)
  middle = Side.right_of(@through, Point(20 * step.x, 20 * step.y))
  margin = ((middle.a * middle.a + middle.b * middle.b) * track_width * track_width).isqrt() / 2
  strip = Region { sides: [widened(middle, margin), widened(middle.opposite(), margin)] }
  spec length_squared = step.x * step.x + step.y * step.y
  prove middle.a * middle.a + middle.b * middle.b == 400 * length_squared
  prove every spot: Spot {
    (if surrounds(strip, spot) { is_near_track(self, 500, spot) })
      and (if is_near_track(self, 495, spot) { surrounds(strip, spot) })
  } by {
    spec offset = rightward(@through, step, spot)

    // This is the strip, in terms of the distance from its middle line.
    prove surrounds(strip, spot) == (-margin * spot.w < 20 * offset < margin * spot.w)
    margin_is_close(margin, length_squared, offset, spot.w)
  }

  prove surrounds(strip, spot_at(@through))
  Shape.of(strip)
}

// Rounding the margin down loses less than a hundredth of it.
proof fn margin_is_close(margin: Int, length_squared: Int, offset: Int, w: Int) {
  require margin >= 0, length_squared > 0, w > 0
  require margin * margin <= 10000 * length_squared < (margin + 1) * (margin + 1)

  spec is_within = -margin * w < 20 * offset < margin * w
  claim if is_within { offset * offset < 25 * length_squared * w * w }
  claim if 10000 * offset * offset < 495 * 495 * length_squared * w * w { is_within }

  prove is_within == (400 * offset * offset < (margin * w) * (margin * w))
  prove margin >= 100
  mul_monotonic(margin * margin, 10000 * length_squared, w * w)
}

fn widened(side: Side, margin: Int) -> Side { Side { ..side, c: side.c + margin } }

pub fn Market.starting_plan(self) -> List<Rigging> { @awnings.map(awning => awning.start) }

pub fn Market.solution(self) -> List<Rigging> { @awnings.map(awning => awning.solution) }
