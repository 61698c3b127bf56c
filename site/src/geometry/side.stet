// Half-planes, from which every shape in the market is built. They have whole coefficients, and so
// does the mirror image of one in another, so nothing here is ever rounded.
import ./grid { Point }

// The places where a·x + b·y + c is positive. Its edge is the line on which that is zero.
pub data Side { a: Int, b: Int, c: Int } where a != 0 or b != 0

// Any place with rational coordinates, at (x / w, y / w). Only claims speak of these.
pub spec data Spot { x: Int, y: Int, w: Int } where w > 0

// This is positive inside the side, zero on its edge, and grows with the distance from the edge.
pub spec fn depth(side: Side, spot: Spot) -> Int {
  side.a * spot.x + side.b * spot.y + side.c * spot.w
}

pub spec fn spot_at(point: Point) -> Spot { Spot { x: point.x, y: point.y, w: 1 } }

// How far a spot is to the right of someone who walks from `start` in the direction of `step`,
// times the length of that step and the spot's `w`. It's zero on the line that they walk along.
pub spec fn rightward(start: Point, step: Point, spot: Spot) -> Int {
  step.x * (spot.y - start.y * spot.w) - step.y * (spot.x - start.x * spot.w)
}

pub fn Side.right_of(start: Point, step: Point) -> Side {
  claim every spot: Spot { depth(result, spot) == rightward(start, step, spot) }

  Side { a: -step.y, b: step.x, c: step.y * start.x - step.x * start.y }
}

pub fn Side.holds(self, point: Point) -> Bool { @a * point.x + @b * point.y + @c >= 0 }

// The other side of the same line.
pub fn Side.opposite(self) -> Side {
  claim every spot: Spot { depth(result, spot) == -depth(self, spot) }

  Side { a: -@a, b: -@b, c: -@c }
}

// Where a spot lands when the cloth is flipped over the hinge's edge.
pub spec fn mirror(spot: Spot, hinge: Side) -> Spot {
  scale = hinge.a * hinge.a + hinge.b * hinge.b
  Spot {
    x: scale * spot.x - 2 * hinge.a * depth(hinge, spot),
    y: scale * spot.y - 2 * hinge.b * depth(hinge, spot),
    w: scale * spot.w,
  }
}

// `mirror` is what anyone means by a mirror image.
pub proof fn mirror_is_a_reflection(spot: Spot, hinge: Side) {
  spec image = mirror(spot, hinge)

  // The image is just as far from the hinge, on the other side.
  claim depth(hinge, image) * spot.w == -depth(hinge, spot) * image.w

  // It's straight across, and hasn't slid along the hinge.
  claim (image.x * spot.w - spot.x * image.w) * hinge.b
    == (image.y * spot.w - spot.y * image.w) * hinge.a
}

// Two flips bring a spot back, though its three numbers have all been multiplied.
pub proof fn mirror_undoes_itself(side: Side, spot: Spot, hinge: Side) {
  spec back = mirror(mirror(spot, hinge), hinge)
  claim (depth(side, back) > 0) == (depth(side, spot) > 0)

  spec scale = hinge.a * hinge.a + hinge.b * hinge.b
  prove scale > 0
  prove depth(side, back) == scale * scale * depth(side, spot)
}

pub fn Side.mirrored(self, hinge: Side) -> Side {
  claim every spot: Spot { depth(result, spot) == depth(self, mirror(spot, hinge)) }

  scale = hinge.a * hinge.a + hinge.b * hinge.b
  lean = 2 * (@a * hinge.a + @b * hinge.b)
  Side {
    a: scale * @a - lean * hinge.a,
    b: scale * @b - lean * hinge.b,
    c: scale * @c - lean * hinge.c,
  }
}

// This is positive if `q` faces clockwise of `p`, and zero if their edges are parallel.
pub spec fn turn(p: Side, q: Side) -> Int { p.a * q.b - p.b * q.a }

// This is positive if the two face roughly the same way.
pub spec fn alignment(p: Side, q: Side) -> Int { p.a * q.a + p.b * q.b }

// Between parallel sides that face opposite ways, this is positive if there's a gap.
pub spec fn gap(p: Side, q: Side) -> Int { alignment(p, p) * q.c - alignment(p, q) * p.c }

// Between three sides that face all round, this is positive if there's a triangle.
pub spec fn room(p: Side, q: Side, r: Side) -> Int {
  turn(q, r) * p.c + turn(r, p) * q.c + turn(p, q) * r.c
}

pub spec fn are_back_to_back(p: Side, q: Side) -> Bool {
  turn(p, q) == 0 and alignment(p, q) < 0 and gap(p, q) <= 0
}

pub spec fn are_pinched(p: Side, q: Side, r: Side) -> Bool {
  turn(q, r) > 0 and turn(r, p) > 0 and turn(p, q) > 0 and room(p, q, r) <= 0
}

// Whether two sides face away from each other with no room between them.
pub fn exclude_each_other(p: Side, q: Side) -> Bool {
  claim result == are_back_to_back(p, q)
  claim if result {
    every spot: Spot { depth(p, spot) <= 0 or depth(q, spot) <= 0 }
  }

  if p.a * q.b != p.b * q.a { return false }
  facing = p.a * q.a + p.b * q.b
  if facing >= 0 or (p.a * p.a + p.b * p.b) * q.c > facing * p.c { return false }
  prove every spot: Spot { depth(p, spot) <= 0 or depth(q, spot) <= 0 } by {
    weighted_depths(p, q, q, -facing, p.a * p.a + p.b * p.b, 0, spot)
  }

  true
}

// Whether three sides that face all round leave no triangle between them. With these weights, their
// depths add up to the same number everywhere, so they can't all be positive unless that is.
pub fn pinch_shut(p: Side, q: Side, r: Side) -> Bool {
  claim result == are_pinched(p, q, r)
  claim if result {
    every spot: Spot {
      depth(p, spot) <= 0 or depth(q, spot) <= 0 or depth(r, spot) <= 0
    }
  }

  weight_p = q.a * r.b - q.b * r.a
  weight_q = r.a * p.b - r.b * p.a
  weight_r = p.a * q.b - p.b * q.a
  if weight_p <= 0 or weight_q <= 0 or weight_r <= 0 { return false }
  if weight_p * p.c + weight_q * q.c + weight_r * r.c > 0 { return false }
  prove every spot: Spot {
    depth(p, spot) <= 0 or depth(q, spot) <= 0 or depth(r, spot) <= 0
  } by {
    weighted_depths(p, q, r, weight_p, weight_q, weight_r, spot)
  }

  true
}

// If the sides, taken i, j and k times, add up to a constant that isn't positive, then no spot is
// inside all of them.
proof fn weighted_depths(p: Side, q: Side, r: Side, i: Int, j: Int, k: Int, spot: Spot) {
  require i > 0, j >= 0, k >= 0
  require i * p.a + j * q.a + k * r.a == 0
  require i * p.b + j * q.b + k * r.b == 0
  require i * p.c + j * q.c + k * r.c <= 0
  claim depth(p, spot) <= 0 or depth(q, spot) <= 0 or depth(r, spot) <= 0

  prove i * depth(p, spot) + j * depth(q, spot) + k * depth(r, spot)
    == (i * p.a + j * q.a + k * r.a) * spot.x
      + (i * p.b + j * q.b + k * r.b) * spot.y
      + (i * p.c + j * q.c + k * r.c) * spot.w
}
