// The shoppers. They're only scenery, and no rule takes any notice of them.
import random
import ./geometry/outline { Vector }
import ./rules/market { Market }
import ./rules/rigging { market_height, market_width }
import ./rules/scene { Scene }
import ./timetable

const most_on_track = 6
const most_shoppers = 30

// A refuge is this far from the middle of the track.
const refuge_distance = 6.6

// Someone who's on the track steps to their `refuge` while the train passes.
pub data Shopper { place: Vector, refuge: Vector?, facing: Int, outfit: Int }

// A market has the same crowd on every visit.
pub fn gather(market: Market) -> List<Shopper> {
  solved = Scene(market, market.solution())
  var rng = random.new(u64(market.name.size))
  var taken = (market.baskets + market.lampposts + market.awnings.map(it => it.post)).map(Vector.of)
  var crowd = List<Shopper>()
  for _ in 0..400 {
    place = Vector {
      x: between(1.5, market_width, rng.float()),
      y: between(1.5, market_height, rng.float()),
    }

    refuge = refuge_from(market, place)
    spots = if refuge is some(other) { [place, other] } else { [place, place] }
    has_room = spots.all(spot => taken.all(other => other.minus(spot).length() > 3.4))

    // Bystanders leave the stalls clear, so that they don't clutter the puzzle.
    is_welcome = if refuge is none {
      not is_at_stall(solved, place)
    } else {
      crowd.count(it => it.refuge is not none) < most_on_track
    }

    if has_room and is_welcome and crowd.size < most_shoppers {
      crowd.push(Shopper { place, refuge, facing: rng.below(360), outfit: crowd.size % 5 })
      taken.extend(spots)
    }
  }

  crowd
}

fn between(margin: F64, size: Int, share: F64) -> F64 {
  margin + share * (F64(size) - 2.0 * margin)
}

fn is_at_stall(scene: Scene, place: Vector) -> Bool {
  outline.is_over(scene.shade, place)
    or scene.canopies.any(it => outline.is_over(it.folded_flap, place))
}

// Returns none for a place that's already out of the train's way.
fn refuge_from(market: Market, place: Vector) -> Vector? {
  forward = outline.direction(market.track.heading)
  across = Vector { x: -forward.y, y: forward.x }
  offset = place.minus(Vector.of(market.track.through)).dot(across)
  if offset.abs() >= refuge_distance { return none }
  place.plus(across.times(refuge_distance.copysign(offset) - offset))
}

pub fn Shopper.place_when(self, market: Market, nose: F64?) -> Vector {
  position = timetable.position_of(market.track, @place)
  spot = timetable.Stretch { start: position - 2.0, end: position + 2.0 }
  if @refuge is some(refuge) and nose is some(train) and spot.must_clear(train) {
    refuge
  } else {
    @place
  }
}
