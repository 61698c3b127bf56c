// What README.md promises of every numbered market, under "The Branch line". It's judged by the
// game's own rules, and shares nothing with the code that lays a market out.
import codec
import sha256
import ../geometry/grid { Point }
import ../geometry/heading { Heading }
import ../geometry/outline
import ../geometry/shape { Shape }
import ../hints
import ../names
import ../rules/inspection { faults }
import ../rules/market { Awning, Market }
import ../rules/markets { markets }
import ../rules/rigging { Hinge, Rigging }
import ../rules/scene { Scene }
import ../stalls
import ./numbered { MarketSize }

pub fn expect_promises_kept(market: Market, size: MarketSize) {
  count = match size {
    :quiet => 3
    :busy => 4
    :packed => 6
  }

  expect market.awnings.size == count and not market.tip.is_blank()
  expect_hints_to_clear(market)
  expect_stalls(market)
  expect_ground(market)
  expect_awnings(market)
  if size == :busy { expect must_slant(market).size >= 1 }
  if size == :packed {
    expect must_slant(market).size >= 2 and has_rivals(market, [0, 1, 2, 3, 4, 5])
  }
}

fn expect_hints_to_clear(market: Market) {
  var plan = market.starting_plan(), selected: Size = 0
  for _ in 0..2 * plan.size {
    hint = hints.next_hint(market, plan, selected) else break
    (plan[hint.awning], selected) = (hint.rigging, hint.awning)
  }

  expect plan == market.solution() and faults(Scene(market, plan)).is_empty()
}

fn expect_stalls(market: Market) {
  expect Set.of(market.awnings.map(awning => awning.cloth)).size == market.awnings.size
  keepers = stalls.keepers(market)
  for i in 0..market.awnings.size {
    expect keepers.count(pair => pair.first == i and pair.second == i) >= 2
  }

  expect market.baskets.size <= 18
}

fn expect_ground(market: Market) {
  scene = Scene(market, market.solution())
  things = scene.baskets + scene.posts + scene.lampposts
  for i, thing in things {
    expect is_on_board(thing) and things[..i].all(other => thing.intersection(other).is_empty())
  }

  expect (scene.posts + scene.lampposts).all(thing => thing.intersection(scene.track).is_empty())
}

fn expect_awnings(market: Market) {
  scene = Scene(market, market.solution())
  for i, awning in market.awnings {
    (start, hinted, canopy) = (awning.start, awning.solution, scene.canopies[i])
    expect start.hinge is none and start.center != hinted.center and start.turns != hinted.turns

    // It doesn't even look as if it's turned the right way.
    expect not awning.cloth.spread(hinted.center, start.turns).without(canopy.open).is_empty()
    expect not canopy.open.intersection(scene.track).is_empty()
    expect is_on_board(canopy.open) and is_on_board(canopy.folded())
  }
}

// The market with just these of its awnings, and nothing for them to shade.
fn with_only(market: Market, awnings: List<Awning>) -> Market {
  Market { track: market.track, lampposts: market.lampposts, awnings }
}

// The awning where Hint hangs it, with each hinge along this heading that a player can give it.
fn hinged_along(awning: Awning, along: Heading) -> List<Rigging> {
  var lines = Map<Int, Rigging>()
  step = heading.step(along)
  for y in -11..=11 {
    for x in -11..=11 {
      lines[step.x * y - step.y * x] = Rigging {
        ..awning.solution,
        hinge: Hinge(Point(x, y), along),
      }
    }
  }

  lines.values()
}

fn works(market: Market, awning: Size, rigging: Rigging) -> Bool {
  faults(Scene(with_only(market, [market.awnings[awning]]), [rigging])).is_empty()
}

// The awnings that have no working hinge parallel to the track.
pub fn must_slant(market: Market) -> List<Size> {
  List.filled_by(market.awnings.size, i => Size(i)).filter(i => {
    not hinged_along(market.awnings[i], market.track.heading).any(it => works(market, i, it))
  })
}

// Whether the first awning has a working hinge that folds it into one of the others, as hinted. A
// hinted hinge works too, so this asks a little more than README.md promises.
fn can_fold_into(market: Market, first: Size, along: Heading, others: [Size]) -> Bool {
  hinged_along(market.awnings[first], along).any(rigging => {
    works(market, first, rigging) and others.any(second => {
      pair = with_only(market, [market.awnings[first], market.awnings[second]])
      faults(Scene(pair, [rigging, market.awnings[second].solution])).keys() == [:clash(0, 1)]
    })
  })
}

fn has_rivals(market: Market, among: [Size]) -> Bool {
  for along in 0..24 {
    for first in among {
      if can_fold_into(market, first, along, among.filter(it => it != first)) { return true }
    }
  }

  false
}

// The corners are floats, and the allowance is far less than any real overhang could be.
fn is_on_board(shape: Shape) -> Bool {
  outline.corners(shape).all(it => -1e-9 <= it.x <= 72.0 + 1e-9 and -1e-9 <= it.y <= 48.0 + 1e-9)
}

// The markets are of one size, and in order of their numbers.
pub fn expect_variety(row: [Market]) {
  // Two that differed only in name, in colors or in how they start would be the same puzzle.
  expect Set.of(row.map(it => it.baskets.sorted_by(spot => (spot.x, spot.y)))).size == row.size
  for first in 0..=row.size - 100 {
    hundred = row[first..first + 100]
    expect Set.of(hundred.flat_map(it => it.awnings.map(awning => awning.cloth))).size == 9
    expect hundred.any(it => it.track.heading == 0) and hundred.any(it => it.track.heading != 0)
  }
}

// This changes if anything does that's judged, hinted or named in one of the markets.
pub fn fingerprint(row: [Market]) -> Text {
  var text = ""
  for market in row {
    text.add("{market.name}: {at(market.track.through)} {market.track.heading}\n")
    for i, basket in market.baskets {
      text.add("{names.produce_in(market, i).name} {at(basket)}\n")
    }

    for lamppost in market.lampposts { text.add("lamppost {at(lamppost)}\n") }
    for it in market.awnings {
      text.add("{it.cloth.name} {at(it.post)} from {hung(it.start)} to {hung(it.solution)}\n")
    }
  }

  codec.hex(sha256.sha256(text)[..8])
}

fn at(point: Point) -> Text { "{point.x},{point.y}" }

fn hung(rigging: Rigging) -> Text {
  hinge = rigging.hinge.map(it => "{at(it.pivot)} {it.heading}") else "loose"
  "{at(rigging.center)} {rigging.turns} {hinge}"
}

test "Rush Hour would do for Packed, and Good Neighbors wouldn't do for Busy" {
  (sail, swallow, boot) = (2, 4, 5)
  expect must_slant(markets[7]) == [sail, boot]
  expect has_rivals(markets[7], [sail, swallow]) and not has_rivals(markets[7], [0, boot])
  expect must_slant(markets[2]) == []
}
