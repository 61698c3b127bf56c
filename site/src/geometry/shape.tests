import ./grid { Point }
import ./region { polygon }

type Step = Int where 0 <= it <= 5
data Box { left: Step, top: Step, width: Step, height: Step }

fn box(left: Int, top: Int, right: Int, bottom: Int) -> Shape {
  Shape.of(polygon([
    Point(left, top),
    Point(right, top),
    Point(right, bottom),
    Point(left, bottom),
  ]))
}

fn Box.shape(self) -> Shape { box(@left, @top, @left + @width + 1, @top + @height + 1) }

fn Box.has_cell(self, x: Int, y: Int) -> Bool {
  @left <= x <= @left + @width and @top <= y <= @top + @height
}

test "two covers that meet along a slant let no sun through, but the thinnest gap does" {
  goods = box(0, 0, 4, 4)
  west = Shape.of(polygon([Point(-9, -90), Point(1, -90), Point(3, 90), Point(-9, 90)]))
  east = Shape.of(polygon([Point(1, -90), Point(9, -90), Point(9, 90), Point(3, 90)]))
  ajar = Shape.of(polygon([Point(1, -90), Point(9, -90), Point(9, 89), Point(3, 89)]))
  expect goods.without(west.union(east)).is_empty()
  expect not goods.without(west.union(ajar)).is_empty()
}

test "a ring of covers leaves the hole in its middle" {
  ring = box(0, 0, 9, 4).union(box(0, 5, 9, 9)).union(box(0, 0, 4, 9)).union(box(5, 0, 9, 9))
  expect not box(2, 2, 7, 7).without(ring).is_empty()
  expect box(2, 2, 7, 7).without(ring.union(box(4, 4, 5, 5))).is_empty()
}

test "what's left of a box is the cells that no cover has" (goods: Box, blinds: [Box; 4]) {
  var cover = Shape {}
  for blind in blinds { cover = cover.union(blind.shape()) }
  left = goods.shape().without(cover)

  var is_any_sunny = false
  for x in 0..11 {
    for y in 0..11 {
      is_sunny = goods.has_cell(x, y) and not blinds.any(blind => blind.has_cell(x, y))
      expect left.intersection(box(x, y, x + 1, y + 1)).is_empty() != is_sunny
      if is_sunny { is_any_sunny = true }
    }
  }

  expect left.is_empty() != is_any_sunny
}

test "a cut along an edge leaves nothing on the far side" {
  below = Side.right_of(Point(0, 4), Point(1, 0))
  expect box(0, 0, 4, 4).within(below).is_empty()
  expect not box(0, 0, 4, 5).within(below).is_empty()
}
