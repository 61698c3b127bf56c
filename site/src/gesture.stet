// What a drag across the board does to a plan.
import ./geometry/grid { Point }
import ./geometry/heading { Heading, half_turn }
import ./geometry/outline { Vector }
import ./geometry/shape { Shape }
import ./rules/market { Market }
import ./rules/rigging { Hinge, Rigging }

// A hinge has a knob to tilt it by at this distance on each side of its pivot.
pub const knob_distance = 7.0

// Anything shorter is a slip of the hand, and draws no hinge.
const shortest_stroke = 3.0

// A pen knows which awning was selected when its stroke began.
pub type Grip =
  | cloth(awning: Size)
  | hinge(awning: Size)
  | knob(awning: Size, place: Vector)
  | pen(selected: Size)

pub data Drag { grip: Grip, from: Vector, to: Vector }

pub data Change { awning: Size, rigging: Rigging }

// The handle of this awning's hinge that's within `slack` of a place.
pub fn handle_at(awning: Size, rigging: Rigging, place: Vector, slack: F64) -> Grip? {
  pivot = Vector.of(try rigging.pivot())
  forward = outline.direction((try rigging.hinge).heading)
  for end in [-knob_distance, knob_distance] {
    knob = pivot.plus(forward.times(end))
    if place.minus(knob).length() <= slack * 1.5 { return :knob(awning, knob) }
  }

  along = place.minus(pivot).dot(forward).clamp(-knob_distance, knob_distance)
  if place.minus(pivot.plus(forward.times(along))).length() <= slack {
    :hinge(awning)
  } else {
    none
  }
}

// Where awnings overlap, the selected one is picked, and otherwise the one that's drawn on top.
pub fn awning_at(shapes: [Shape], selected: Size, place: Vector) -> Size? {
  if outline.is_over(shapes[selected], place) { return selected }
  shapes.find_last_where(shape => outline.is_over(shape, place))
}

// What letting go now would do.
pub fn Drag.change(self, market: Market, plan: [Rigging]) -> Change? {
  travel = @to.minus(@from)
  match @grip {
    :cloth(awning) => Change { awning, rigging: plan[awning].moved(snapped(travel)) }
    :hinge(awning) => Change { awning, rigging: plan[awning].with_hinge_moved(snapped(travel)) }
    :knob(awning, place) => Change {
      awning,
      rigging: try aimed_at(plan[awning], place.plus(travel)),
    }
    :pen(selected) => {
      awning = try @most_crossed(market, plan, selected)
      Change { awning, rigging: Rigging { ..plan[awning], hinge: @hinge_for(plan[awning]) } }
    }
  }
}

fn aimed_at(rigging: Rigging, place: Vector) -> Rigging? {
  heading = nearest_heading(place.minus(Vector.of(try rigging.pivot())))
  Rigging { ..rigging, hinge: Hinge((try rigging.hinge).pivot, heading) }
}

// The awning that has the longest stretch of the stroke over it. A tie is settled as for a press.
fn Drag.most_crossed(self, market: Market, plan: [Rigging], selected: Size) -> Size? {
  travel = @to.minus(@from)
  if travel.length() < shortest_stroke { return none }
  samples = List.filled_by(101, i => @from.plus(travel.times(F64(i) / 100.0)))
  counts = List.filled_by(plan.size, i => {
    cloth = market.awnings[i].cloth.spread(plan[i].center, plan[i].turns)
    samples.count(sample => outline.is_over(cloth, sample))
  })

  most = try counts.max()
  if most == 0 { return none }
  if counts[selected] == most { selected } else { counts.find_last_where(count => count == most) }
}

// The pivot goes where the stroke passes the awning's center, so that snapping the heading shifts
// the hinge as little as it can on the cloth.
fn Drag.hinge_for(self, rigging: Rigging) -> Hinge {
  travel = @to.minus(@from)
  start = @from.minus(Vector.of(rigging.center))
  closest = start.minus(travel.times(start.dot(travel) / travel.dot(travel)))
  Hinge(snapped(closest), nearest_heading(travel))
}

fn snapped(vector: Vector) -> Point {
  Point(vector.x.round().to_int_clamped(-999, 999), vector.y.round().to_int_clamped(-999, 999))
}

fn nearest_heading(vector: Vector) -> Heading {
  var best: Heading = 0
  for other in 1..half_turn {
    if outline.direction(other).dot(vector).abs() > outline.direction(best).dot(vector).abs() {
      best = other
    }
  }

  best
}
