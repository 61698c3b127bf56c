import ./geometry/grid { Point }
import ./geometry/heading
import ./rules/generated { MarketNumber }
import ./rules/markets { markets }
import ./rules/rigging { Hinge, Rigging }

test "in every solved market, each flap is down before the train comes, and open once it's gone" {
  for market in markets {
    timetable = Timetable(market.track, Scene(market, market.solution()))
    expect timetable.blocker is none
    for stall in timetable.stalls {
      expect not stall.must_clear(timetable.departure) and not stall.must_clear(timetable.arrival)
      expect stall.must_clear(stall.start - 0.55 * speed)
      expect stall.must_clear(stall.end + train_length - 0.01)
    }
  }
}

test "the train stops short of the first obstacle that it meets" {
  market = markets[0]
  var plan = market.solution()

  // The blue skirt's left edge is at x = 31, and the red fan goes beyond it, to x = 55.
  plan[1] = plan[1].with_hinge_moved(Point(0, -1))
  plan[0] = plan[0].moved(Point(50, 3))
  timetable = Timetable(market.track, Scene(market, plan))
  expect timetable.blocker == 1 and timetable.arrival.is_near(31.0 - 36.0 - 0.5, 0.001)
}

// A Rigging is generated from all that its type allows, which is all that a player can reach.
test "no plan overflows, and the train stops just when something's listed as in its way" (
  number: MarketNumber,
  riggings: [Rigging; 6],
) {
  set_time_limit(120s)
  market = markets[number]
  scene = Scene(market, riggings[..market.awnings.size])
  found = inspection.faults(scene)
  match Timetable(market.track, scene).blocker {
    some(awning) => expect found.has(:on_track(awning))
    none => expect not found.any(fault => fault is :on_track(_))
  }
}

test "the train on a slanting track stops for any overlap, whichever way the hinge runs" {
  set_time_limit(120s)
  market = markets[each(5, 6)]
  for heading in 0..24 {
    for y in -3..=3 {
      var plan = market.solution()
      plan[1] = Rigging { ..plan[1], hinge: Hinge(Point(0, y), heading) }
      scene = Scene(market, plan)
      is_in_the_way = not inspection.evidence(scene, :on_track(1)).is_empty()
      expect (Timetable(market.track, scene).blocker == 1) == is_in_the_way
    }
  }
}

// The stop is worked out here from the track's own step, and not by `position_of`.
test "a train that stops is half a step short of the nearest overlap, on any track" (
  number: MarketNumber,
  riggings: [Rigging; 6],
) {
  set_time_limit(120s)
  market = markets[number]
  scene = Scene(market, riggings[..market.awnings.size])
  step = Vector.of(heading.step(market.track.heading))
  overlaps =
    scene.canopies.map(canopy => outline.corners(canopy.folded().intersection(scene.track)))
  distances = overlaps.map(corners => {
    corners.map(corner => corner.minus(Vector.of(market.track.through)).dot(step) / step.length())
  })

  nearest = distances.flat_map(it => it).min() else return
  timetable = Timetable(market.track, scene)
  expect timetable.departure < timetable.arrival and timetable.arrival.is_near(nearest - 0.5, 0.001)
  expect timetable.blocker is some(awning)
    and distances[awning].any(it => it.is_near(nearest, 0.001))
    and timetable.stalls[awning].must_clear(timetable.arrival)
}
