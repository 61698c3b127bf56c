// The patterns that awnings are cut to.
import ../geometry/grid { Point }
import ../geometry/region { polygon }
import ../geometry/shape { Shape }

pub type Cloth = skirt | kite | sail | fan | boot | arrow | hammer | swallow | zigzag

// A pattern is sewn from convex panels. Their corners go clockwise, and are measured from the point
// that the awning turns about.
fn Cloth.panels(self) -> List<List<(Int, Int)>> {
  match self {
    :skirt => [[(-5, -7), (5, -7), (9, 7), (-9, 7)]]
    :kite => [[(0, -9), (8, -3), (0, 11), (-8, -3)]]
    :sail => [[(-6, -11), (-3, -11), (11, 3), (11, 6), (-6, 6)]]
    :fan => [[(-2, -8), (2, -8), (10, 2), (5, 7), (-5, 7), (-10, 2)]]
    :boot => [[(-7, -9), (1, -9), (1, 7), (-7, 7)], [(1, -1), (7, -1), (9, 1), (9, 7), (1, 7)]]
    :arrow => [[(0, -10), (9, 1), (-9, 1)], [(-4, 1), (4, 1), (4, 9), (-4, 9)]]
    :hammer => [[(-9, -7), (9, -7), (9, 0), (-9, 0)], [(-5, 0), (3, 0), (3, 9), (-5, 9)]]
    :swallow => [[(0, -8), (0, 3), (-9, 9), (-9, -1)], [(0, -8), (9, -1), (9, 9), (0, 3)]]
    :zigzag => [[(-9, -8), (4, -8), (4, 0), (-9, 0)], [(-4, 0), (9, 0), (9, 8), (-4, 8)]]
  }
}

pub fn Cloth.spread(self, center: Point, quarter_turns: Int) -> Shape {
  parts = @panels().map(corners => {
    polygon(corners.map(((x, y)) => Point(x, y).turned(quarter_turns).plus(center)))
  })

  Shape { parts }
}

test "every panel is convex and clockwise, however it's turned" {
  for cloth in Cloth.all {
    for turns in 0..4 {
      for i, part in cloth.spread(Point(3, 5), turns).parts {
        for (x, y) in cloth.panels()[i] {
          expect part.sides.all(side => side.holds(Point(x, y).turned(turns).plus(Point(3, 5))))
        }
      }
    }
  }
}
