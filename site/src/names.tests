import ./rules/markets { markets }

test "within a market, no two baskets or awnings have the same name" {
  for market in markets {
    produce = List.filled_by(market.baskets.size, basket => produce_in(market, basket).name)
    expect Set.of(produce).size == market.baskets.size
    expect Set.of(market.awnings.map(awning => awning.cloth.name)).size == market.awnings.size
    expect market.awnings.size <= Color.all.size
  }
}

expect lamppost_letter(2) == "C"
