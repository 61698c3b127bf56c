import ../crowd
import ../geometry/outline
import ../rules/rigging { Rigging }
import ../timetable { Timetable }
import ./promises { expect_promises_kept, expect_variety, fingerprint }

fn hundred_from(first: Int, size: MarketSize) -> List<Market> {
  List.filled_by(100, i => market_for(Numbered { size, number: first + i }))
}

test "the first and last hundred of each size are what a numbered market should be" {
  set_time_limit(5m)
  size = each(MarketSize.all)
  markets = hundred_from(each(1, 9900), size)
  for market in markets { expect_promises_kept(market, size) }
  expect_variety(markets)
}

// Players have these markets' links, plans and clears. If this fails, undo the change that did it,
// and don't write in the new answers.
test "a size and a number give the market that they always have" {
  set_time_limit(5m)
  (size, first, known) = each(
    (MarketSize.quiet, 1, "657bb8996bdd1056"),
    (:quiet, 9900, "70d3b49df86fbc01"),
    (:busy, 1, "e245d8934eb59877"),
    (:busy, 9900, "b56dbda722172774"),
    (:packed, 1, "745ee7b7d86486a0"),
    (:packed, 9900, "4e0cda037095ec48"),
  )
  expect fingerprint(hundred_from(first, size)) == known
}

// A Rigging is generated from all that its type allows, which is all that a player can reach.
test "no plan for a numbered market overflows, and the train stops just when it's listed" (
  wanted: Numbered,
  riggings: [Rigging; 6],
) {
  set_time_limit(5m)
  market = market_for(wanted)
  scene = Scene(market, riggings[..market.awnings.size])
  is_blocked = Timetable(market.track, scene).blocker is not none
  expect is_blocked == faults(scene).any(fault => fault is :on_track(_))
}

test "in a solved numbered market, the train comes and goes unseen, and meets no shopper" (
  wanted: Numbered,
) {
  set_time_limit(5m)
  market = market_for(wanted)
  scene = Scene(market, market.solution())
  run = Timetable(market.track, scene)
  for (x, y) in [(0.0, 0.0), (72.0, 0.0), (0.0, 48.0), (72.0, 48.0)] {
    corner = timetable.position_of(market.track, outline.Vector { x, y })
    expect run.departure < corner < run.arrival - timetable.train_length
  }

  for shopper in crowd.gather(market) {
    nose = timetable.position_of(market.track, shopper.place)
    expect not outline.is_over(scene.track, shopper.place_when(market, nose))
  }
}
