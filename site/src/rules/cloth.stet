// The patterns that awnings are cut to.
import ../geometry/grid { Point }
import ../geometry/region { Region, has_area, is_right_of_edge, polygon, surrounds }
import ../geometry/shape { Shape, contains, has_ground }
import ../geometry/side { Spot }

pub type Cloth = skirt | kite | sail | fan | boot | arrow | hammer | swallow | zigzag

// A pattern is sewn from convex panels. Their corners go clockwise, and are measured from the point
// that the awning turns about.
fn Cloth.panels(self) -> List<List<(Int, Int)>> {
  claim result.size > 0 and every panel in result { has_middle(panel) }

  match self {
    :skirt => [[(-5, -7), (5, -7), (9, 7), (-9, 7)]]
    :kite => [[(0, -9), (8, -3), (0, 11), (-8, -3)]]
    :sail => [[(-6, -11), (-3, -11), (11, 3), (11, 6), (-6, 6)]]
    :fan => [[(-2, -8), (2, -8), (10, 2), (5, 7), (-5, 7), (-10, 2)]]
    :boot => [[(-7, -9), (1, -9), (1, 7), (-7, 7)], [(1, -1), (7, -1), (9, 1), (9, 7), (1, 7)]]
    :arrow => [[(0, -10), (9, 1), (-9, 1)], [(-4, 1), (4, 1), (4, 9), (-4, 9)]]
    :hammer => [[(-9, -7), (9, -7), (9, 0), (-9, 0)], [(-5, 0), (3, 0), (3, 9), (-5, 9)]]
    :swallow => [[(0, -8), (0, 3), (-9, 9), (-9, -1)], [(0, -8), (9, -1), (9, 9), (0, 3)]]
    :zigzag => [[(-9, -8), (4, -8), (4, 0), (-9, 0)], [(-4, 0), (9, 0), (9, 8), (-4, 8)]]
  }
}

// Whether the spot is under one of the cloth's panels, when it hangs at `center` and has been
// turned clockwise. This moves the spot onto the pattern, where `spread` moves the pattern.
pub spec fn is_under(cloth: Cloth, center: Point, quarter_turns: Int, spot: Spot) -> Bool {
  any panel in cloth.panels() { is_in_panel(panel, on_pattern(center, quarter_turns, spot)) }
}

spec fn on_pattern(center: Point, quarter_turns: Int, spot: Spot) -> Spot {
  (x, y, w) = (spot.x - center.x * spot.w, spot.y - center.y * spot.w, spot.w)
  match quarter_turns.floor_mod(4) {
    0 => Spot { x, y, w }
    1 => Spot { x: y, y: -x, w }
    2 => Spot { x: -x, y: -y, w }
    else => Spot { x: -y, y: x, w }
  }
}

spec fn is_in_panel(corners: [(Int, Int)], spot: Spot) -> Bool {
  every i in 0..corners.size {
    is_within_edge(corners[i], corners[(i + 1) % corners.size], spot)
  }
}

spec fn is_within_edge(from: (Int, Int), to: (Int, Int), spot: Spot) -> Bool {
  is_right_of_edge(Point { x: from.0, y: from.1 }, Point { x: to.0, y: to.1 }, spot)
}

// Whether a panel has the middle of its first three corners inside it, and so has some area.
spec fn has_middle(corners: [(Int, Int)]) -> Bool {
  corners.size >= 3 and is_in_panel(corners, middle_of(corners))
}

spec fn middle_of(corners: [(Int, Int)]) -> Spot {
  require corners.size >= 3

  (a, b, c) = (corners[0], corners[1], corners[2])
  Spot { x: a.0 + b.0 + c.0, y: a.1 + b.1 + c.1, w: 3 }
}

pub fn Cloth.spread(self, center: Point, quarter_turns: Int) -> Shape {
  claim every spot: Spot {
    contains(result, spot) == is_under(self, center, quarter_turns, spot)
  }

  claim has_ground(result)

  Shape(@panels().map(corners => spread_panel(corners, center, quarter_turns)))
}

fn spread_panel(corners: [(Int, Int)], center: Point, quarter_turns: Int) -> Region {
  claim every spot: Spot {
    surrounds(result, spot) == is_in_panel(corners, on_pattern(center, quarter_turns, spot))
  }

  claim if has_middle(corners) { has_area(result) } by {
    spec middle = middle_of(corners)
    spec turned = on_pattern(Point { x: 0, y: 0 }, 4 - quarter_turns.floor_mod(4), middle)
    spec spot = Spot { x: turned.x + 3 * center.x, y: turned.y + 3 * center.y, w: 3 }
    prove on_pattern(center, quarter_turns, spot) == middle
  }

  placed = corners.map(corner => placed_corner(corner, center, quarter_turns))
  prove every spot: Spot {
    every i in 0..corners.size {
      next = (i + 1) % corners.size
      is_right_of_edge(placed[i], placed[next], spot)
        == is_within_edge(corners[i], corners[next], on_pattern(center, quarter_turns, spot))
    }
  } by {
    edge_moves_with_cloth(corners[i], corners[(i + 1) % corners.size], center, quarter_turns, spot)
  }

  polygon(placed)
}

fn placed_corner(corner: (Int, Int), center: Point, quarter_turns: Int) -> Point {
  Point(corner.0, corner.1).turned(quarter_turns).plus(center)
}

proof fn edge_moves_with_cloth(
  from: (Int, Int),
  to: (Int, Int),
  center: Point,
  turns: Int,
  spot: Spot,
) {
  require placed_corner(from, center, turns) returns _, placed_corner(to, center, turns) returns _
  claim is_right_of_edge(placed_corner(from, center, turns), placed_corner(to, center, turns), spot)
    == is_within_edge(from, to, on_pattern(center, turns, spot))
}

test "every panel is convex and clockwise, however it's turned" {
  for cloth in Cloth.all {
    for turns in 0..4 {
      for i, part in cloth.spread(Point(3, 5), turns).parts {
        for (x, y) in cloth.panels()[i] {
          expect part.sides.all(side => side.holds(Point(x, y).turned(turns).plus(Point(3, 5))))
        }
      }
    }
  }
}
