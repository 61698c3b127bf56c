import ./canopy { Canopy }
import ./cloth { Cloth }
import ../geometry/region { octagon }
import ../geometry/shape { Shape }

type Offset = Int where -reach <= it <= reach

const middle = Point(36, 24)

fn rig(cloth: Cloth, rigging: Rigging, post: Point) -> Canopy {
  Canopy(cloth.spread(rigging.center, rigging.turns), rigging.fixed_side(post))
}

fn is_over(shape: Shape, point: Point) -> Bool {
  not shape.intersection(Shape.of(octagon(point, 1))).is_empty()
}

test "the part that's away from the post flips back" {
  // The kite's tail is at (36, 35), and the hinge runs along y = 22.
  rigging = Rigging { center: middle, hinge: Hinge(Point(0, -2), 0) }
  tail_folds = rig(:kite, rigging, Point(36, 18))
  expect is_over(tail_folds.flap, Point(36, 34)) and not is_over(tail_folds.folded(), Point(36, 23))
  expect is_over(tail_folds.folded(), Point(36, 9))
    and not is_over(tail_folds.folded(), Point(36, 8))

  nose_folds = rig(:kite, rigging, Point(36, 30))
  expect is_over(nose_folds.folded(), Point(36, 34))
    and not is_over(nose_folds.folded(), Point(36, 21))
}

test "a slanted hinge swings the flap to one side" {
  // Across the line y - 24 = x - 36, the kite's tail goes from below the center to its right.
  canopy = rig(:kite, Rigging { center: middle, hinge: Hinge(Point(0, 0), 6) }, Point(38, 20))
  expect is_over(canopy.folded_flap, Point(47, 24))
    and not is_over(canopy.folded_flap, Point(48, 24))
}

test "a hinge through the middle of the post fixes its left side, or its lower side if it's level" {
  heading = each(0..24)
  canopy = rig(:fan, Rigging { center: middle, hinge: Hinge(Point(0, 0), heading) }, middle)
  away = if heading == 0 { Point(0, 6) } else { Point(-6, 0) }
  expect is_over(canopy.fixed, middle.plus(away)) and not is_over(canopy.flap, middle.plus(away))

  // Half of the post is under the flap either way, so the choice can't clear a market.
  expect not Shape.of(octagon(middle, 2)).without(canopy.fixed).is_empty()
}

test "a hinge along the hem doesn't cross the awning" {
  on_hem = Rigging { center: middle, hinge: Hinge(Point(0, 7), 0) }
  expect not rig(:skirt, on_hem, middle).is_hinged()
  expect rig(:skirt, on_hem.with_hinge_moved(Point(0, -1)), middle).is_hinged()
}

test "the fold turns with the awning" (
  cloth: Cloth,
  x: Offset,
  y: Offset,
  heading: Heading,
  probe: (Offset, Offset),
) {
  rigging = Rigging { center: middle, hinge: Hinge(Point(x, y), heading) }

  // This post is on no line that a hinge can take, so it always has a side.
  post = Point(1000, 37)
  point = Point(probe.0, probe.1)
  before = rig(cloth, rigging, middle.plus(post))
  after = rig(cloth, rigging.turned(1), middle.plus(post.turned(1)))
  expect is_over(before.folded(), middle.plus(point))
    == is_over(after.folded(), middle.plus(point.turned(1)))
  expect rigging.turned(1).turned(1).turned(1).turned(1) == rigging
  expect rigging.turned(1).turned(-1) == rigging
}

test "an awning stops at the market's edge" {
  expect Rigging { center: middle }.moved(Point(-99, 99)).center == Point(0, 48)
}
