// Where the train goes, and when each awning folds for it. A position is a distance along the
// track, from the point that the track is given by, and the train's own position is its nose's.
import ./geometry/outline { Vector }
import ./geometry/shape { Shape }
import ./rules/inspection
import ./rules/market { Track }
import ./rules/scene { Scene }

pub const train_length = 41.0

// This is in steps of the grid a second.
pub const speed = 16.0

// A flap takes 0.55 seconds to flip, so this much notice has it down before the train gets there.
const warning_distance = 13.0

// No corner of the board is further than this along any track.
const out_of_sight = 44.0

pub data Stretch { start: F64, end: F64 }

// `blocker` is the awning that the train has to stop for, if there is one.
pub data Timetable { departure: F64, arrival: F64, stalls: List<Stretch>, blocker: Size? }

pub fn position_of(track: Track, place: Vector) -> F64 {
  place.minus(Vector.of(track.through)).dot(outline.direction(track.heading))
}

fn stretch_of(track: Track, shape: Shape) -> Stretch? {
  positions = outline.corners(shape).map(corner => position_of(track, corner))
  Stretch { start: try positions.min(), end: try positions.max() }
}

pub fn Timetable.new(track: Track, scene: Scene) -> Timetable {
  stalls = scene.canopies.map(canopy => {
    stretch_of(track, canopy.open.union(canopy.folded_flap)) else panic("an awning has no cloth")
  })

  var departure = -out_of_sight, arrival = out_of_sight + train_length, blocker: Size? = none
  for stall in stalls {
    departure = min(departure, stall.start - warning_distance)
    arrival = max(arrival, stall.end + train_length + 1.0)
  }

  for awning in 0..stalls.size {
    overlap = inspection.evidence(scene, :on_track(awning))
    if overlap.is_empty() { continue }
    obstacle = stretch_of(track, overlap) else panic("an overlap has no corners")
    stop = obstacle.start - 0.5
    if stop < arrival { (arrival, blocker) = (stop, awning) }
  }

  Timetable { departure, arrival, stalls, blocker }
}

// Whether a stretch has to be clear while the train is at `nose`.
pub fn Stretch.must_clear(self, nose: F64) -> Bool {
  @start - warning_distance < nose and nose - train_length < @end
}
