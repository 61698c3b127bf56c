import ./geometry/grid { Point }
import ./rules/markets { markets }

test "in every solved market, each flap is down before the train comes, and open once it's gone" {
  for market in markets {
    timetable = Timetable(market.track, Scene(market, market.solution()))
    expect timetable.blocker is none
    for stall in timetable.stalls {
      expect not stall.must_clear(timetable.departure) and not stall.must_clear(timetable.arrival)
      expect stall.must_clear(stall.start - 0.55 * speed)
      expect stall.must_clear(stall.end + train_length - 0.01)
    }
  }
}

test "the train stops short of the first obstacle that it meets" {
  market = markets[0]
  var plan = market.solution()

  // The blue skirt's left edge is at x = 31, and the red fan goes beyond it, to x = 55.
  plan[1] = plan[1].with_hinge_moved(Point(0, -1))
  plan[0] = plan[0].moved(Point(50, 3))
  timetable = Timetable(market.track, Scene(market, plan))
  expect timetable.blocker == 1 and timetable.arrival.is_near(31.0 - 36.0 - 0.5, 0.001)
}
