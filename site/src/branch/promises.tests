// "What every numbered market is like", in the ticket's words. It's judged by the game's own rules,
// and shares nothing with the code that lays a market out.
import ../geometry/grid { Point }
import ../geometry/outline
import ../geometry/shape { Shape }
import ../hints
import ../rules/cloth { Cloth }
import ../rules/inspection { faults }
import ../rules/market { Market }
import ../rules/scene { Scene }
import ../stalls
import ./numbered { MarketSize }

pub fn expect_promises_kept(market: Market, size: MarketSize) {
  count = match size {
    :quiet => 3
    :busy => 4
    :packed => 6
  }

  expect market.awnings.size == count and not market.tip.is_blank()
  expect_hints_to_clear(market)
  expect_stalls(market)
  expect_ground(market)
  expect_awnings(market)
}

fn expect_hints_to_clear(market: Market) {
  var plan = market.starting_plan(), selected: Size = 0
  for _ in 0..2 * plan.size {
    hint = hints.next_hint(market, plan, selected) else break
    (plan[hint.awning], selected) = (hint.rigging, hint.awning)
  }

  expect plan == market.solution() and faults(Scene(market, plan)).is_empty()
}

fn expect_stalls(market: Market) {
  expect Set.of(market.awnings.map(awning => awning.cloth)).size == market.awnings.size
  keepers = stalls.keepers(market)
  for i in 0..market.awnings.size { expect keepers.count(pair => pair == (i, i)) >= 2 }
  expect market.baskets.size <= 18
}

fn expect_ground(market: Market) {
  scene = Scene(market, market.solution())
  things = scene.baskets + scene.posts + scene.lampposts
  for i, thing in things {
    expect is_on_board(thing) and things[..i].all(other => thing.intersection(other).is_empty())
  }

  expect (scene.posts + scene.lampposts).all(thing => thing.intersection(scene.track).is_empty())
}

fn expect_awnings(market: Market) {
  scene = Scene(market, market.solution())
  for i, awning in market.awnings {
    (start, hinted, canopy) = (awning.start, awning.solution, scene.canopies[i])
    expect start.hinge is none and start.center != hinted.center and start.turns != hinted.turns

    // It doesn't even look as if it's turned the right way.
    expect not awning.cloth.spread(hinted.center, start.turns).without(canopy.open).is_empty()
    expect not canopy.open.intersection(scene.track).is_empty()
    expect is_on_board(canopy.open) and is_on_board(canopy.folded())
  }
}

// The corners are floats, and the allowance is far less than any real overhang could be.
fn is_on_board(shape: Shape) -> Bool {
  outline.corners(shape).all(it => -1e-9 <= it.x <= 72.0 + 1e-9 and -1e-9 <= it.y <= 48.0 + 1e-9)
}

// The markets are of one size, and in order of their numbers.
pub fn expect_variety(markets: [Market]) {
  // Two that differed only in name, in colors or in how they start would be the same puzzle.
  expect Set.of(markets.map(it => it.baskets.sorted_by(at => (at.x, at.y)))).size == markets.size
  for first in 0..=markets.size - 100 {
    hundred = markets[first..first + 100]
    expect Set.of(hundred.flat_map(it => it.awnings.map(awning => awning.cloth))).size == 9
    expect hundred.any(it => it.track.heading == 0) and hundred.any(it => it.track.heading != 0)
  }
}
