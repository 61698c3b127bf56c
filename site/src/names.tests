import ./rules/markets { markets }

test "within a market, no two baskets or awnings have the same name" {
  for market in markets {
    produce = List.filled_by(market.baskets.size, basket => produce_in(market, basket).name)
    expect Set.of(produce).size == market.baskets.size
    expect Set.of(market.awnings.map(awning => awning.cloth.name)).size == market.awnings.size
    expect market.awnings.size <= Color.all.size
  }
}

test "no two faults that a market could have read the same" {
  for market in markets {
    var all = List.filled_by(market.baskets.size, i => Fault.unshaded(i))
    for i in 0..market.awnings.size {
      all.extend([:off_post(i), :unhinged(i), :on_track(i)])
      for j in 0..market.lampposts.size { all.push(:on_lamppost(i, j)) }
      for j in 0..i { all.push(:clash(j, i)) }
    }

    expect Set.of(all.map(fault => describe(market, fault))).size == all.size
  }
}

expect lamppost_letter(2) == "C"
