// Quick ways to find room for a basket, a post or a lamppost. They may turn down a site that would
// have done, but never offer one that won't.
import ../geometry/grid { Point }
import ../geometry/region { octagon }
import ../geometry/shape { Shape }
import ../geometry/side { Side }
import ../rules/rigging { market_height, market_width }

// A basket, a post or a lamppost, or the room for one.
pub data Site { center: Point, width: Int }

// The sites on the board that are wanted, up to `reach` steps across and down from a point.
pub fn around(middle: Point, reach: Int, width: Int, is_wanted: fn(Site) -> Bool) -> List<Site> {
  margin = width.ceil_div(2)
  var sites = List<Site>()
  for y in max(middle.y - reach, margin)..=min(middle.y + reach, market_height - margin) {
    for x in max(middle.x - reach, margin)..=min(middle.x + reach, market_width - margin) {
      site = Site { center: Point(x, y), width }
      if is_wanted(site) { sites.push(site) }
    }
  }

  sites
}

// Whether it's all under one of the shape's parts.
pub fn Site.is_under(self, shape: Shape) -> Bool {
  shape.parts.any(part => part.sides.all(side => @is_within(side)))
}

pub fn Site.is_within(self, side: Side) -> Bool { @tenths_inside(side) >= @tenths_toward(side) }

// This one is exact, and slow.
pub fn Site.overlaps(self, shape: Shape) -> Bool {
  shape.parts.any(part => not part.intersection(octagon(@center, @width)).is_empty())
}

// Whether it's all beyond a side of each of the shape's parts.
pub fn Site.is_clear_of(self, shape: Shape) -> Bool {
  shape.parts.all(part => part.sides.any(side => @tenths_inside(side) <= -@tenths_toward(side)))
}

// Whether there's some ground between the two.
pub fn Site.is_apart_from(self, other: Site) -> Bool {
  offset = @center.minus(other.center)
  widths = @width + other.width
  2 * max(offset.x.abs(), offset.y.abs()) > widths
    or 10 * (offset.x.abs() + offset.y.abs()) > 8 * widths
}

// The depth of the center in a side, in tenths.
fn Site.tenths_inside(self, side: Side) -> Int {
  10 * (side.a * @center.x + side.b * @center.y + side.c)
}

// How much less deep its shallowest corner is. An octagon's corners are half its width from its
// center one way, and a fifth of it the other.
fn Site.tenths_toward(self, side: Side) -> Int {
  @width * (5 * max(side.a.abs(), side.b.abs()) + 2 * min(side.a.abs(), side.b.abs()))
}
