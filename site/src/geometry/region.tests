import ./boxes { box }

type Small = Int where -4 <= it <= 4
data Corner { x: Small, y: Small }

fn share_area(a: Region, b: Region) -> Bool { not a.intersection(b).is_empty() }

test "regions that only touch share no area" {
  expect share_area(box(0, 0, 4, 4), box(3, 3, 8, 8))
  expect not share_area(box(0, 0, 4, 4), box(4, 0, 8, 4))
  expect not share_area(box(0, 0, 4, 4), box(4, 4, 8, 8))
}

test "an octagon is as wide as it says, and has its corners cut off" {
  basket = octagon(Point(10, 20), 4)
  expect share_area(basket, box(11, 19, 15, 21)) and not share_area(basket, box(12, 19, 15, 21))
  expect share_area(basket, box(9, 10, 11, 19)) and not share_area(basket, box(9, 10, 11, 18))
  expect share_area(basket, polygon([Point(12, 20), Point(12, 22), Point(10, 22)]))
  expect not share_area(basket, polygon([Point(12, 21), Point(12, 22), Point(11, 22)]))
}

fn cross(from: Point, to: Point, point: Point) -> Int {
  (to.x - from.x) * (point.y - from.y) - (to.y - from.y) * (point.x - from.x)
}

// Returns none for three corners in a line.
fn clockwise(corners: [Point]) -> List<Point>? {
  turn = cross(corners[0], corners[1], corners[2])
  if turn == 0 { return none }
  if turn > 0 { corners.map(it => it) } else { corners.reversed() }
}

fn has_edge_apart_from(a: [Point], b: [Point]) -> Bool {
  3.any_below(i => b.all(corner => cross(a[i], a[(i + 1) % 3], corner) <= 0))
}

// This model works from corners, where the code works from sides.
fn triangles_overlap(a: [Point], b: [Point]) -> Bool {
  not has_edge_apart_from(a, b) and not has_edge_apart_from(b, a)
}

fn triangle(corners: [Corner]) -> List<Point>? { clockwise(corners.map(it => Point(it.x, it.y))) }

test "triangles overlap unless an edge keeps them apart" (one: [Corner; 3], other: [Corner; 3]) {
  a = triangle(one) else return
  b = triangle(other) else return
  expect share_area(polygon(a), polygon(b)) == triangles_overlap(a, b)
}

test "a mirrored triangle is the one between its mirrored corners" (
  one: [Corner; 3],
  other: [Corner; 3],
  pivot: Corner,
  step: Corner,
) {
  // The model's picture is enlarged by this much, which puts the mirrored corners on its grid.
  scale = step.x * step.x + step.y * step.y
  if scale == 0 { return }
  a = triangle(one) else return
  b = triangle(other) else return
  image = a.map(corner => {
    (x, y) = (corner.x - pivot.x, corner.y - pivot.y)
    along = 2 * (x * step.x + y * step.y)
    Point(along * step.x + (pivot.x - x) * scale, along * step.y + (pivot.y - y) * scale)
  })

  hinge = Side.right_of(Point(pivot.x, pivot.y), Point(step.x, step.y))
  enlarged = b.map(corner => Point(corner.x * scale, corner.y * scale))
  expect share_area(polygon(a).mirrored(hinge), polygon(b))
    == triangles_overlap(image.reversed(), enlarged)
}
