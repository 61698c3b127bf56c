// Shapes as floats, for drawing them and for following the pointer. No rule depends on these.
import ./grid { Point }
import ./heading { Heading }
import ./region { Region }
import ./shape { Shape }
import ./side { Side }

pub data Vector { x: F64 = 0.0, y: F64 = 0.0 }

pub fn Vector.of(point: Point) -> Vector { Vector { x: F64(point.x), y: F64(point.y) } }

pub fn Vector.plus(self, other: Vector) -> Vector { Vector { x: @x + other.x, y: @y + other.y } }

pub fn Vector.minus(self, other: Vector) -> Vector { Vector { x: @x - other.x, y: @y - other.y } }

pub fn Vector.times(self, factor: F64) -> Vector { Vector { x: @x * factor, y: @y * factor } }

pub fn Vector.dot(self, other: Vector) -> F64 { @x * other.x + @y * other.y }

pub fn Vector.length(self) -> F64 { @x.hypot(@y) }

// The vector of length 1 along a heading.
pub fn direction(along: Heading) -> Vector {
  step = Vector.of(heading.step(along))
  step.times(1.0 / step.length())
}

pub fn degrees(along: Heading) -> F64 { direction(along).y.atan2(direction(along).x).to_degrees() }

// A region with no ends, such as the track, is cut off at this square.
const horizon: List<Vector> = [
  Vector { x: -100.0, y: -100.0 },
  Vector { x: 200.0, y: -100.0 },
  Vector { x: 200.0, y: 200.0 },
  Vector { x: -100.0, y: 200.0 },
]

fn depth(side: Side, place: Vector) -> F64 {
  F64(side.a) * place.x + F64(side.b) * place.y + F64(side.c)
}

fn region_corners(region: Region) -> List<Vector> {
  var left = horizon
  for side in region.sides { left = clipped(left, side) }
  left
}

fn clipped(polygon: [Vector], side: Side) -> List<Vector> {
  var kept = List<Vector>()
  for i, from in polygon {
    to = polygon[(i + 1) % polygon.size]
    (here, there) = (depth(side, from), depth(side, to))
    if here >= 0.0 { kept.push(from) }
    if here * there < 0.0 {
      kept.push(from.plus(to.minus(from).times(here / (here - there))))
    }
  }

  kept
}

pub fn corners(shape: Shape) -> List<Vector> { shape.parts.flat_map(region_corners) }

// The shape as the `d` of an SVG path.
pub fn path(shape: Shape) -> Text {
  var text = ""
  for part in shape.parts {
    for i, corner in region_corners(part) {
      text.add(if i == 0 { "M" } else { "L" })
      text.add("{rounded(corner.x)} {rounded(corner.y)}")
    }

    if not text.is_empty() { text.add("Z") }
  }

  text
}

// Adding zero turns -0 into 0.
pub fn rounded(number: F64) -> F64 { number.round_to(3) + 0.0 }
