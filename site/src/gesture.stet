// What a drag across the board does to a plan.
import ./geometry/grid { Point }
import ./geometry/heading { Heading, half_turn }
import ./geometry/outline { Vector }
import ./geometry/shape { Shape }
import ./rules/market { Market }
import ./rules/rigging { Hinge, Rigging }

// A hinge has a knob to tilt it by at this distance on each side of its pivot.
pub const knob_distance = 7.0

// How far the knobs and the slider stand out from the hinge, and the slider runs along it.
pub const handle_radius = 0.85
pub const slider_reach = 1.3

// Anything shorter is a slip of the hand, and draws no hinge.
const shortest_stroke = 3.0

// A pen knows which awning was selected when its stroke began.
pub type Grip =
  | cloth(awning: Size)
  | hinge(awning: Size)
  | knob(awning: Size, place: Vector)
  | pen(selected: Size)

pub data Drag { grip: Grip, from: Vector, to: Vector }

pub data Change { awning: Size, rigging: Rigging }

// The posts are drawn over the handles, so a knob or a slider that's at a post grows by this much,
// and shows on both sides of it.
pub fn swell(market: Market, handle: Vector) -> F64 {
  is_at_post = market.awnings.any(awning => Vector.of(awning.post).minus(handle).length() < 1.5)
  if is_at_post { 0.8 } else { 0.0 }
}

// The handle of this awning's hinge that's within `slack` of a place, and in sight where it's
// nearest.
pub fn handle_at(
  market: Market,
  awning: Size,
  rigging: Rigging,
  place: Vector,
  slack: F64,
  is_in_sight: fn(Vector) -> Bool,
) -> Grip? {
  pivot = Vector.of(try rigging.pivot())
  forward = outline.direction((try rigging.hinge).heading)
  for end in [-knob_distance, knob_distance] {
    knob = pivot.plus(forward.times(end))
    extra = swell(market, knob)
    if place.minus(knob).length() > slack * 1.5 + extra { continue }
    if is_in_sight(nearest(knob, handle_radius + extra, place)) { return :knob(awning, knob) }
  }

  along = place.minus(pivot).dot(forward).clamp(-knob_distance, knob_distance)
  on_bar = pivot.plus(forward.times(along))
  radius = if along.abs() <= slider_reach + swell(market, pivot) { handle_radius } else { 0.0 }
  if place.minus(on_bar).length() <= slack and is_in_sight(nearest(on_bar, radius, place)) {
    :hinge(awning)
  } else {
    none
  }
}

// The point of a disk that's nearest to a place.
fn nearest(center: Vector, radius: F64, place: Vector) -> Vector {
  offset = place.minus(center)
  if offset.length() <= radius {
    place
  } else {
    center.plus(offset.times(radius / offset.length()))
  }
}

// Where awnings overlap, the selected one is picked, and otherwise the one that's drawn on top.
pub fn awning_at(shapes: [Shape], selected: Size, place: Vector) -> Size? {
  if outline.is_over(shapes[selected], place) { return selected }
  shapes.find_last_where(shape => outline.is_over(shape, place))
}

// What letting go now would do.
pub fn Drag.change(self, market: Market, plan: [Rigging]) -> Change? {
  travel = @to.minus(@from)
  match @grip {
    :cloth(awning) => Change { awning, rigging: plan[awning].moved(snapped(travel)) }
    :hinge(awning) => Change { awning, rigging: plan[awning].with_hinge_moved(snapped(travel)) }
    :knob(awning, place) => Change {
      awning,
      rigging: try aimed_at(plan[awning], place.plus(travel)),
    }
    :pen(selected) => {
      awning = try @most_crossed(market, plan, selected)
      Change { awning, rigging: Rigging { ..plan[awning], hinge: @hinge_for(plan[awning]) } }
    }
  }
}

fn aimed_at(rigging: Rigging, place: Vector) -> Rigging? {
  heading = nearest_heading(place.minus(Vector.of(try rigging.pivot())))
  Rigging { ..rigging, hinge: Hinge((try rigging.hinge).pivot, heading) }
}

// The awning that has the longest stretch of the stroke over it. A tie is settled as for a press.
fn Drag.most_crossed(self, market: Market, plan: [Rigging], selected: Size) -> Size? {
  travel = @to.minus(@from)
  if travel.length() < shortest_stroke { return none }
  samples = List.filled_by(101, i => @from.plus(travel.times(F64(i) / 100.0)))
  counts = List.filled_by(plan.size, i => {
    cloth = market.awnings[i].cloth.spread(plan[i].center, plan[i].turns)
    samples.count(sample => outline.is_over(cloth, sample))
  })

  most = try counts.max()
  if most == 0 { return none }
  if counts[selected] == most { selected } else { counts.find_last_where(count => count == most) }
}

// The pivot goes where the stroke passes the awning's center, so that snapping the heading shifts
// the hinge as little as it can on the cloth.
fn Drag.hinge_for(self, rigging: Rigging) -> Hinge {
  travel = @to.minus(@from)
  start = @from.minus(Vector.of(rigging.center))
  closest = start.minus(travel.times(start.dot(travel) / travel.dot(travel)))
  Hinge(snapped(closest), nearest_heading(travel))
}

fn snapped(vector: Vector) -> Point {
  Point(vector.x.round().to_int_clamped(-999, 999), vector.y.round().to_int_clamped(-999, 999))
}

fn nearest_heading(vector: Vector) -> Heading {
  var best: Heading = 0
  for other in 1..half_turn {
    if outline.direction(other).dot(vector).abs() > outline.direction(best).dot(vector).abs() {
      best = other
    }
  }

  best
}
