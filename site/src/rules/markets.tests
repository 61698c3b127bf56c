import ./inspection { faults }
import ./scene { Scene }

test "every market can be solved, and none starts out solved" {
  for market in markets {
    expect faults(Scene(market, market.solution())).is_empty()
    expect not faults(Scene(market, market.starting_plan())).is_empty()
  }
}

test "nothing on the ground is in another's way, and no solution spreads cloth over a lamppost" {
  for market in markets {
    scene = Scene(market, market.solution())
    things = scene.baskets + scene.lampposts + scene.posts
    for i, thing in things {
      expect things[..i].all(other => thing.intersection(other).is_empty())
    }

    for lamppost in scene.lampposts {
      expect lamppost.intersection(scene.shade.union(scene.track)).is_empty()
    }
  }
}

test "the markets have different names, by which their plans are saved" {
  expect Set.of(markets.map(market => market.name)).size == markets.size
}

test "in Good Neighbors, one basket isn't under any single awning" {
  market = markets[2]
  scene = Scene(market, market.solution())
  shared = scene.baskets.count(basket => {
    scene.canopies.all(canopy => not basket.without(canopy.open).is_empty())
  })

  expect (market.name, shared) == ("Good Neighbors", 1)
}
