// Shapes that needn't be convex, each of which is the union of some regions.
import ./region { Region, has_area, reaches, surrounds }
import ./side { Side, Spot, depth, mirror }

// The parts may overlap one another.
pub type Shape { pub readonly parts: List<Region> = [] }
  // No part is a mere line or a point, which could cover a post or count as a flap.
  claim every part in @parts { has_area(part) }

// Whether the spot is inside one of the shape's parts, and not just on an edge.
pub spec fn contains(shape: Shape, spot: Spot) -> Bool {
  any part in shape.parts { surrounds(part, spot) }
}

// Whether the spot is inside the shape or on its edge.
pub spec fn covers(shape: Shape, spot: Spot) -> Bool {
  any part in shape.parts { reaches(part, spot) }
}

pub spec fn has_ground(shape: Shape) -> Bool {
  any spot: Spot { contains(shape, spot) }
}

pub fn Shape.new(take parts: List<Region> = []) -> Shape {
  proved require every part in parts { has_area(part) }

  Shape { parts }
}

pub fn Shape.of(region: Region) -> Shape {
  proved require has_area(region)

  Shape { parts: [region] }
}

pub fn Shape.is_empty(self) -> Bool {
  claim result == not has_ground(self)

  @parts.is_empty()
}

pub fn Shape.union(self, other: Shape) -> Shape {
  claim every spot: Spot {
    contains(result, spot) == (contains(self, spot) or contains(other, spot))
  }

  Shape { parts: @parts + other.parts }
}

// Cuts the shape along the side's edge, and keeps what's within the side.
pub fn Shape.within(self, side: Side) -> Shape {
  claim every spot: Spot {
    contains(result, spot) == (contains(self, spot) and depth(side, spot) > 0)
  }

  claim every spot: Spot {
    if covers(result, spot) { covers(self, spot) and depth(side, spot) >= 0 }
  }

  claim every spot: Spot {
    if covers(self, spot) and depth(side, spot) > 0 { covers(result, spot) }
  }

  var parts = List<Region>()
  for part in @parts {
    piece = part.within(side)
    if not piece.is_empty() { parts.push(piece) }
  }

  Shape { parts }
}

pub fn Shape.mirrored(self, hinge: Side) -> Shape {
  claim every spot: Spot {
    contains(result, spot) == contains(self, mirror(spot, hinge))
  }

  Shape { parts: @parts.map(part => part.mirrored(hinge)) }
}

// Where both shapes are. Shapes that only touch have nothing in common.
pub fn Shape.intersection(self, other: Shape) -> Shape {
  claim every spot: Spot {
    contains(result, spot) == (contains(self, spot) and contains(other, spot))
  }

  var parts = List<Region>()
  for mine in @parts {
    for theirs in other.parts {
      shared = mine.intersection(theirs)
      if not shared.is_empty() { parts.push(shared) }
    }
  }

  Shape { parts }
}

// What's left in the sun when `cover` is spread over the shape. Parts of the cover that meet edge
// to edge let nothing through.
pub fn Shape.without(self, cover: Shape) -> Shape {
  claim every spot: Spot {
    contains(result, spot) == (contains(self, spot) and not covers(cover, spot))
  }

  var left = self
  for part in cover.parts { left = left.without_region(part) }

  left
}

fn Shape.without_region(self, cover: Region) -> Shape {
  proved require has_area(cover)
  claim every spot: Spot {
    contains(result, spot) == (contains(self, spot) and not reaches(cover, spot))
  }

  var parts = List<Region>()
  for part in @parts { parts.extend(outside(part, cover).parts) }
  Shape { parts }
}

// What's outside a convex cover is beyond at least one of its sides.
fn outside(region: Region, cover: Region) -> Shape {
  proved require has_area(region) and has_area(cover)
  claim every spot: Spot {
    contains(result, spot) == (surrounds(region, spot) and not reaches(cover, spot))
  }

  if region.intersection(cover).is_empty() { return Shape.of(region) }
  var parts = List<Region>()
  for side in cover.sides {
    piece = region.within(side.opposite())
    if not piece.is_empty() { parts.push(piece) }
  }

  Shape { parts }
}
