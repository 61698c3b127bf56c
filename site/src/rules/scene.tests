// Compares the inspection with a plain model, on the real markets. The model asks about one place
// at a time, in floats, and moves the place where the code moves the cloth.
import ../geometry/heading { Heading }
import ../geometry/outline { Vector }
import ./generated { MarketNumber, Turns }
import ./inspection { Fault, evidence, faults }
import ./markets { markets }
import ./rigging { Hinge }

type Step = Int where -8 <= it <= 8
data Slip { x: Step, y: Step, turns: Turns, hinge: (Step, Step, Heading)? }

data Model { market: Market, plan: List<Rigging> }

fn Model.is_open_at(self, awning: Size, place: Vector) -> Bool {
  var offset = place.minus(Vector.of(@plan[awning].center))
  for _ in 0..@plan[awning].turns { offset = Vector { x: offset.y, y: -offset.x } }
  outline.is_over(@market.awnings[awning].cloth.spread(Point(0, 0), 0), offset)
}

fn across(along: Heading) -> Vector {
  forward = outline.direction(along)
  Vector { x: -forward.y, y: forward.x }
}

// Returns the place's mirror image, or none unless the place is on the post's side of a hinge.
fn Model.image_of(self, awning: Size, place: Vector) -> Vector? {
  hinge = try @plan[awning].hinge
  pivot = Vector.of(@plan[awning].center.plus(hinge.pivot))
  normal = across(hinge.heading)
  distance = place.minus(pivot).dot(normal)

  // A hinge that runs right through the post leaves the side on its right fixed.
  is_post_on_right = Vector.of(@market.awnings[awning].post).minus(pivot).dot(normal) > -0.001
  if (distance > 0.0) == is_post_on_right {
    place.minus(normal.times(2.0 * distance))
  } else {
    none
  }
}

fn Model.is_fixed_at(self, awning: Size, place: Vector) -> Bool {
  @is_open_at(awning, place)
    and (@plan[awning].hinge is none or @image_of(awning, place) is not none)
}

fn Model.has_flap_at(self, awning: Size, place: Vector) -> Bool {
  @image_of(awning, place) is some(image) and @is_open_at(awning, image)
}

fn Model.is_folded_at(self, awning: Size, place: Vector) -> Bool {
  @is_fixed_at(awning, place) or @has_flap_at(awning, place)
}

// The model looks for a corner of the cloth on each side of the hinge, and never cuts it.
fn Model.is_hinged(self, awning: Size) -> Bool {
  rigging = @plan[awning]
  hinge = rigging.hinge else return false
  pivot = Vector.of(rigging.center.plus(hinge.pivot))
  distances = outline.corners(@market.awnings[awning].cloth.spread(rigging.center, rigging.turns))
    .map(corner => corner.minus(pivot).dot(across(hinge.heading)))
  distances.any(it => it > 0.001) and distances.any(it => it < -0.001)
}

fn is_within(center: Point, width: F64, place: Vector) -> Bool {
  (x, y) = ((place.x - F64(center.x)).abs(), (place.y - F64(center.y)).abs())
  max(x, y) < width / 2.0 and x + y < 0.7 * width
}

// The track's edges are rounded inward to the grid, by less than a twentieth of a step.
fn Model.is_track_at(self, place: Vector, half_width: F64) -> Bool {
  place.minus(Vector.of(@market.track.through)).dot(across(@market.track.heading)).abs()
    < half_width
}

fn Model.faults_at(self, place: Vector, half_track: F64) -> List<Fault> {
  var seen = List<Fault>()
  for i, basket in @market.baskets {
    if is_within(basket, 4.0, place) and not @plan.size.any_below(it => @is_open_at(it, place)) {
      seen.push(:unshaded(i))
    }
  }

  for i, awning in @market.awnings {
    if is_within(awning.post, 2.0, place) and not @is_fixed_at(i, place) { seen.push(:off_post(i)) }
    if @is_open_at(i, place) and not @is_hinged(i) { seen.push(:unhinged(i)) }
    if not @is_folded_at(i, place) { continue }
    if @is_track_at(place, half_track) { seen.push(:on_track(i)) }
    for j, lamppost in @market.lampposts {
      if is_within(lamppost, 3.0, place) { seen.push(:on_lamppost(i, j)) }
    }

    for j in 0..@plan.size {
      if j != i and @has_flap_at(j, place) { seen.push(:clash(min(i, j), max(i, j))) }
    }
  }

  seen
}

fn disturbed(market: Market, slips: [Slip]) -> Model {
  plan = List.filled_by(market.awnings.size, i => {
    slip = slips[i]
    moved = market.awnings[i].solution.moved(Point(slip.x, slip.y)).turned(slip.turns)
    Rigging { ..moved, hinge: slip.hinge.map(((x, y, along)) => Hinge(Point(x, y), along)) }
  })

  Model { market, plan }
}

test "every fault that's listed really shows where it's marked" (
  number: MarketNumber,
  slips: [Slip; 6],
) {
  set_time_limit(120s)
  model = disturbed(markets[number], slips)
  scene = Scene(model.market, model.plan)
  for fault in faults(scene) {
    for part in evidence(scene, fault).parts {
      (middle, _) = outline.extent(Shape.of(part)) else panic("a mark has no area")
      expect model.faults_at(middle, 5.0).has(fault)
    }
  }
}

test "every fault that shows somewhere is listed" (number: MarketNumber, slips: [Slip; 6]) {
  set_time_limit(120s)
  model = disturbed(markets[number], slips)
  listed = faults(Scene(model.market, model.plan))

  // These strides wander over the whole board, and never land on an edge.
  for i in 1..=400 {
    place = Vector {
      x: (F64(i) * 54.35119).floor_mod(72.0),
      y: (F64(i) * 27.352334).floor_mod(48.0),
    }

    for fault in model.faults_at(place, 4.95) { expect listed.has(fault) }
  }
}
