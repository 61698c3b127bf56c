// Convex regions, each of which is what some sides have in common.
import ./grid { Point }
import ./helly { fits_with, spot_inside, toward }
import ./side {
  Side, Spot, depth, exclude_each_other, mirror, mirror_undoes_itself, pinch_shut, spot_at,
}

pub data Region { sides: List<Side> }

// Whether the spot is inside the region, and not just on its edge.
pub spec fn surrounds(region: Region, spot: Spot) -> Bool {
  every side in region.sides { depth(side, spot) > 0 }
}

// Whether the spot is inside the region or on its edge.
pub spec fn reaches(region: Region, spot: Spot) -> Bool {
  every side in region.sides { depth(side, spot) >= 0 }
}

pub spec fn has_area(region: Region) -> Bool {
  any spot: Spot { surrounds(region, spot) }
}

pub spec fn is_right_of_edge(from: Point, to: Point, spot: Spot) -> Bool {
  (to.x - from.x) * (spot.y - from.y * spot.w) > (to.y - from.y) * (spot.x - from.x * spot.w)
}

// The corners have to go clockwise round a convex polygon.
pub fn polygon(corners: [Point]) -> Region {
  claim every spot: Spot {
    surrounds(result, spot) == every i in 0..corners.size {
      is_right_of_edge(corners[i], corners[(i + 1) % corners.size], spot)
    }
  }

  sides = List.filled_by(corners.size, i => {
    Side.right_of(corners[i], corners[(i + 1) % corners.size].minus(corners[i]))
  })

  Region { sides }
}

// An upright square, with its corners cut off where the distances across and down add up to seven
// tenths of its width.
pub spec fn is_in_octagon(center: Point, width: Int, spot: Spot) -> Bool {
  (across, down) = ((spot.x - center.x * spot.w).abs(), (spot.y - center.y * spot.w).abs())
  2 * max(across, down) < width * spot.w and 10 * (across + down) < 7 * width * spot.w
}

// Round things are all but regular octagons, so that they can be judged exactly too.
pub fn octagon(center: Point, width: Int) -> Region {
  claim every spot: Spot {
    surrounds(result, spot) == is_in_octagon(center, width, spot)
  }

  claim if width > 0 { surrounds(result, spot_at(center)) }

  var sides = List<Side>()
  for quarter in 0..4 {
    sides.push(facing_center(center, Point(2, 0).turned(quarter), width))
    sides.push(facing_center(center, Point(10, 10).turned(quarter), 7 * width))
  }

  Region { sides }
}

fn facing_center(center: Point, inward: Point, depth_at_center: Int) -> Side {
  Side { a: inward.x, b: inward.y, c: depth_at_center - inward.x * center.x - inward.y * center.y }
}

// The part of the region that's within one more side.
pub fn Region.within(self, side: Side) -> Region {
  claim every spot: Spot {
    surrounds(result, spot) == (surrounds(self, spot) and depth(side, spot) > 0)
  }

  claim every spot: Spot {
    reaches(result, spot) == (reaches(self, spot) and depth(side, spot) >= 0)
  }

  // If the side takes in even a spot on the region's edge, it takes in some of its area.
  claim every spot: Spot {
    if has_area(self) and reaches(self, spot) and depth(side, spot) > 0 { has_area(result) }
  } by {
    prove every inside: Spot {
      if surrounds(self, inside) { has_area(result) }
    } by {
      prove surrounds(result, toward(result.sides, spot, inside))
    }
  }

  Region { sides: @sides + [side] }
}

pub fn Region.intersection(self, other: Region) -> Region {
  claim every spot: Spot {
    surrounds(result, spot) == (surrounds(self, spot) and surrounds(other, spot))
  }

  // If the other's edge comes inside this one, so does some of its area.
  claim every spot: Spot {
    if has_area(other) and surrounds(self, spot) and reaches(other, spot) { has_area(result) }
  } by {
    prove every inside: Spot {
      if surrounds(other, inside) { has_area(result) }
    } by {
      prove surrounds(result, toward(result.sides, spot, inside))
    }
  }

  Region { sides: @sides + other.sides }
}

pub fn Region.mirrored(self, hinge: Side) -> Region {
  claim every spot: Spot {
    surrounds(result, spot) == surrounds(self, mirror(spot, hinge))
  }

  claim every spot: Spot {
    if surrounds(self, spot) { has_area(result) }
  } by {
    prove every side in @sides { depth(side, mirror(mirror(spot, hinge), hinge)) > 0 } by {
      mirror_undoes_itself(side, spot, hinge)
    }
  }

  Region { sides: @sides.map(side => side.mirrored(hinge)) }
}

// Whether the region has no area. If it hasn't, then by Helly's theorem two or three of its sides
// already have nothing in common, so this looks for those.
pub fn Region.is_empty(self) -> Bool {
  claim result == not has_area(self)

  for first, p in @sides {
    invariant every i in 0..first { fits_with(@sides[i], @sides[i + 1..]) }

    later = @sides[first + 1..]
    for q in later {
      if exclude_each_other(p, q) or later.any(r => pinch_shut(p, q, r)) { return true }
    }
  }

  prove surrounds(self, spot_inside(@sides, 0))
  false
}
