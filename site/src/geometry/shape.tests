import ./boxes { box }
import ./grid { Point }
import ./region { polygon }

type Step = Int where 0 <= it <= 5
data Box { left: Step, top: Step, width: Step, height: Step }

fn Box.shape(self) -> Shape {
  Shape.of(box(@left, @top, @left + @width + 1, @top + @height + 1))
}

fn Box.has_cell(self, x: Int, y: Int) -> Bool {
  @left <= x <= @left + @width and @top <= y <= @top + @height
}

test "two covers that meet along a slant let no sun through, but the thinnest gap does" {
  goods = Shape.of(box(0, 0, 4, 4))
  west = Shape.of(polygon([Point(-9, -90), Point(1, -90), Point(3, 90), Point(-9, 90)]))
  east = Shape.of(polygon([Point(1, -90), Point(9, -90), Point(9, 90), Point(3, 90)]))
  ajar = Shape.of(polygon([Point(1, -90), Point(9, -90), Point(9, 89), Point(3, 89)]))
  expect goods.without(west.union(east)).is_empty()
  expect not goods.without(west.union(ajar)).is_empty()
}

test "a ring of covers leaves the hole in its middle" {
  ring = Shape.of(box(0, 0, 9, 4))
    .union(Shape.of(box(0, 5, 9, 9)))
    .union(Shape.of(box(0, 0, 4, 9)))
    .union(Shape.of(box(5, 0, 9, 9)))
  expect not Shape.of(box(2, 2, 7, 7)).without(ring).is_empty()
  expect Shape.of(box(2, 2, 7, 7)).without(ring.union(Shape.of(box(4, 4, 5, 5)))).is_empty()
}

test "what's left of a box is the cells that no cover has" (goods: Box, blinds: [Box; 4]) {
  var cover = Shape {}
  for blind in blinds { cover = cover.union(blind.shape()) }
  left = goods.shape().without(cover)

  var is_any_sunny = false
  for x in 0..11 {
    for y in 0..11 {
      is_sunny = goods.has_cell(x, y) and not blinds.any(blind => blind.has_cell(x, y))
      expect left.intersection(Shape.of(box(x, y, x + 1, y + 1))).is_empty() != is_sunny
      if is_sunny { is_any_sunny = true }
    }
  }

  expect left.is_empty() != is_any_sunny
}

test "a cut along an edge leaves nothing on the far side" {
  below = Side.right_of(Point(0, 4), Point(1, 0))
  expect Shape.of(box(0, 0, 4, 4)).within(below).is_empty()
  expect not Shape.of(box(0, 0, 4, 5)).within(below).is_empty()
}
