// The grid that everything snaps to. As on a screen, x runs to the right and y runs down.

pub data Point { x: Int, y: Int }

pub fn Point.new(x: Int, y: Int) -> Point { Point { x, y } }

pub fn Point.plus(self, other: Point) -> Point { Point(@x + other.x, @y + other.y) }

pub fn Point.minus(self, other: Point) -> Point { Point(@x - other.x, @y - other.y) }

// Turns the point clockwise about the origin.
pub fn Point.turned(self, quarter_turns: Int) -> Point {
  match quarter_turns.floor_mod(4) {
    0 => self
    1 => Point(-@y, @x)
    2 => Point(-@x, -@y)
    else => Point(@y, -@x)
  }
}

expect Point(3, -1).turned(1) == Point(1, 3)

test "turns add up" (x: i8, y: i8, first: i8, second: i8) {
  point = Point(x, y)
  expect point.turned(first).turned(second) == point.turned(Int(first) + second)
}
