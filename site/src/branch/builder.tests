import ./promises { expect_promises_kept, expect_variety }

fn hundred_from(first: Int, size: MarketSize) -> List<Market> {
  List.filled_by(100, i => market_for(Numbered { size, number: first + i }))
}

test "the first and last hundred of each size are what a numbered market should be" {
  set_time_limit(5m)
  size = each(MarketSize.all)
  markets = hundred_from(each(1, 9900), size)
  for market in markets { expect_promises_kept(market, size) }
  expect_variety(markets)
}
