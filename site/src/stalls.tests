import ./rules/markets { markets }

test "a basket belongs to the awning that the solution spreads over it" {
  expect keepers(markets[0]).map(pair => pair.first) == [0, 0, 0, 0, 1, 1, 1, 1, 2, 2, 2]
  expect keepers(markets[2]).filter(pair => pair.first != pair.second)
    == [Owners { first: 2, second: 3 }]
}
