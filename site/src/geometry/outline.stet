// Shapes as floats, for drawing them and for following the pointer. No rule depends on these.
import ./grid { Point }
import ./heading { Heading }
import ./region { Region }
import ./shape { Shape }
import ./side { Side }

// A distance that's too small to see, and far more than any rounding.
const hair = 0.000001

pub data Vector { x: F64 = 0.0, y: F64 = 0.0 }

pub fn Vector.of(point: Point) -> Vector { Vector { x: F64(point.x), y: F64(point.y) } }

pub fn Vector.plus(self, other: Vector) -> Vector { Vector { x: @x + other.x, y: @y + other.y } }

pub fn Vector.minus(self, other: Vector) -> Vector { Vector { x: @x - other.x, y: @y - other.y } }

pub fn Vector.times(self, factor: F64) -> Vector { Vector { x: @x * factor, y: @y * factor } }

pub fn Vector.dot(self, other: Vector) -> F64 { @x * other.x + @y * other.y }

pub fn Vector.length(self) -> F64 { @x.hypot(@y) }

// The vector of length 1 along a heading.
pub fn direction(along: Heading) -> Vector {
  step = Vector.of(heading.step(along))
  step.times(1.0 / step.length())
}

pub fn degrees(along: Heading) -> F64 { direction(along).y.atan2(direction(along).x).to_degrees() }

// A region with no ends, such as the track, is cut off at this square.
const horizon: List<Vector> = [
  Vector { x: -100.0, y: -100.0 },
  Vector { x: 200.0, y: -100.0 },
  Vector { x: 200.0, y: 200.0 },
  Vector { x: -100.0, y: 200.0 },
]

fn depth(side: Side, place: Vector) -> F64 {
  F64(side.a) * place.x + F64(side.b) * place.y + F64(side.c)
}

fn region_corners(region: Region) -> List<Vector> {
  var left = horizon
  for side in region.sides { left = clipped(left, side) }
  left
}

fn clipped(polygon: [Vector], side: Side) -> List<Vector> {
  var kept = List<Vector>()
  for i, from in polygon {
    to = polygon[(i + 1) % polygon.size]
    (here, there) = (depth(side, from), depth(side, to))
    if here >= 0.0 { kept.push(from) }
    if here * there < 0.0 {
      kept.push(from.plus(to.minus(from).times(here / (here - there))))
    }
  }

  kept
}

pub fn corners(shape: Shape) -> List<Vector> { shape.parts.flat_map(region_corners) }

// The middle and the radius of a circle round the shape, or none if it's empty.
pub fn extent(shape: Shape) -> (Vector, F64)? {
  all = corners(shape)
  var sum = Vector {}
  for corner in all { sum = sum.plus(corner) }
  middle = sum.times(1.0 / F64(all.size))
  farthest = try all.max_by(corner => corner.minus(middle).length())
  (middle, farthest.minus(middle).length())
}

// The shape as the `d` of an SVG path.
pub fn path(shape: Shape) -> Text {
  var text = ""
  for part in shape.parts {
    for i, corner in region_corners(part) {
      text.add(if i == 0 { "M" } else { "L" })
      text.add(pair(corner))
    }

    if not text.is_empty() { text.add("Z") }
  }

  text
}

// The edge of a shape whose parts don't overlap, as a path that leaves out the seams between them.
pub fn hem(shape: Shape) -> Text {
  var text = ""
  for part in shape.parts {
    polygon = region_corners(part)
    for i, from in polygon {
      to = polygon[(i + 1) % polygon.size]
      for (start, end) in open_stretches(shape, from, to) { text.add("M{pair(start)}L{pair(end)}") }
    }
  }

  text
}

// Breaks an edge at each corner that's on it, and keeps the stretches with no cloth beyond them.
fn open_stretches(shape: Shape, from: Vector, to: Vector) -> List<(Vector, Vector)> {
  length = to.minus(from).length()
  if length < hair { return [] }
  forward = to.minus(from).times(1.0 / length)
  outward = Vector { x: forward.y, y: -forward.x }
  stops = corners(shape)
    .filter(corner => {
      offset = corner.minus(from)
      offset.dot(outward).abs() < hair and -hair < offset.dot(forward) < length + hair
    })
    .sorted_by(corner => corner.dot(forward))

  var stretches = List<(Vector, Vector)>()
  for i in 1..stops.size {
    (start, end) = (stops[i - 1], stops[i])
    beyond = start.plus(end).times(0.5).plus(outward.times(hair))
    if end.minus(start).length() > hair and not is_over(shape, beyond) {
      stretches.push((start, end))
    }
  }

  stretches
}

pub fn is_over(shape: Shape, place: Vector) -> Bool {
  shape.parts.any(part => part.sides.all(side => depth(side, place) >= 0.0))
}

// Adding zero turns -0 into 0.
fn pair(place: Vector) -> Text { "{place.x.round_to(3) + 0.0} {place.y.round_to(3) + 0.0}" }
