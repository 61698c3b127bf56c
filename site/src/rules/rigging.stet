// What the player chooses for one awning: where it hangs, which way it faces, and its hinge.
import json { Json }
import ../geometry/grid { Point }
import ../geometry/heading { Heading, quarter_turn }
import ../geometry/side { Side, Spot, depth, rightward, spot_at }

pub const market_width = 72
pub const market_height = 48

// No cloth reaches further than this from its center, so no hinge has to be further off.
pub const reach = 11

// The hinge is the line through `pivot`, which is measured from the awning's center.
pub data Hinge { pivot: Point, heading: Heading }
  where -reach <= pivot.x <= reach and -reach <= pivot.y <= reach

pub fn Hinge.new(pivot: Point, heading: Heading) -> Hinge {
  Hinge { pivot: Point(pivot.x.clamp(-reach, reach), pivot.y.clamp(-reach, reach)), heading }
}

pub data Rigging { center: Point, turns: Int = 0, hinge: Hinge? = none }
  where 0 <= center.x <= market_width and 0 <= center.y <= market_height and 0 <= turns < 4

Rigging is Json

// The center stops at the market's edge, so an awning can't be dragged out of sight.
pub fn Rigging.moved(self, offset: Point) -> Rigging {
  center = @center.plus(offset)
  Rigging {
    ..self,
    center: Point(center.x.clamp(0, market_width), center.y.clamp(0, market_height)),
  }
}

// The hinge is sewn into the cloth, and turns with it.
pub fn Rigging.turned(self, quarter_turns: Int) -> Rigging {
  hinge = @hinge.map(
    it => Hinge(
      it.pivot.turned(quarter_turns),
      heading.tilted(it.heading, quarter_turn * quarter_turns),
    )
  )
  Rigging { ..self, turns: (@turns + quarter_turns).floor_mod(4), hinge }
}

pub fn Rigging.with_hinge_moved(self, offset: Point) -> Rigging {
  Rigging { ..self, hinge: @hinge.map(it => Hinge(it.pivot.plus(offset), it.heading)) }
}

pub fn Rigging.with_hinge_tilted(self, notches: Int) -> Rigging {
  Rigging { ..self, hinge: @hinge.map(it => Hinge(it.pivot, heading.tilted(it.heading, notches))) }
}

pub fn Rigging.pivot(self) -> Point? { @hinge.map(it => @center.plus(it.pivot)) }

// Whether `side` is the side of the rigging's hinge that stays put.
pub spec fn is_fixed_side(side: Side, rigging: Rigging, post: Point) -> Bool {
  hinge = rigging.hinge else return false
  (pivot, step) = (rigging.center.plus(hinge.pivot), heading.step(hinge.heading))

  // Its edge is the hinge.
  (every spot: Spot {
    (depth(side, spot) == 0) == (rightward(pivot, step, spot) == 0)
  })
    // The middle of the post is on it.
    and depth(side, spot_at(post)) >= 0
    // If that's on the hinge itself, it's the left side, or the lower side of a level hinge.
    and (depth(side, spot_at(post)) > 0 or side.a < 0 or (side.a == 0 and side.b > 0))
}

pub fn Rigging.fixed_side(self, post: Point) -> Side? {
  claim (result is none) == (@hinge is none)
  claim if result is some(side) { is_fixed_side(side, self, post) }

  hinge = try @hinge
  side = Side.right_of(@center.plus(hinge.pivot), heading.step(hinge.heading))
  if side.holds(post) { side } else { side.opposite() }
}
