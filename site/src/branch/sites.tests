import ../geometry/heading
import ../rules/cloth { Cloth }
import ../rules/canopy { Canopy }

fn ground(site: Site) -> Shape { Shape.of(octagon(site.center, site.width)) }

test "a site is under a folded awning, or clear of it, only if its whole octagon is" {
  (cloth, width) = (each(Cloth.all), each(2, 3, 4))
  middle = Point(30, 20)
  hinge = Side.right_of(middle, heading.step(2 * Int(cloth) + width))
  folded = Canopy(cloth.spread(middle, width), hinge).folded()
  sites = around(middle, 12, width, _ => true)
  under = sites.filter(site => site.is_under(folded))
  clear = sites.filter(site => site.is_clear_of(folded))
  expect not under.is_empty() and under.all(site => ground(site).without(folded).is_empty())
  expect not clear.is_empty() and clear.all(site => ground(site).intersection(folded).is_empty())
}

test "sites that are apart don't overlap" {
  site = Site { center: Point(30, 20), width: each(2, 3, 4) }
  apart = around(site.center, 6, each(2, 3, 4), other => site.is_apart_from(other))
  expect apart.size >= 100
    and apart.all(other => ground(site).intersection(ground(other)).is_empty())
}

test "no site reaches past the board's edge" {
  expect around(Point(0, 0), 2, 3, _ => true).map(site => site.center) == [Point(2, 2)]
  expect around(Point(72, 48), 2, 4, _ => true).map(site => site.center) == [Point(70, 46)]
}
