#!/bin/sh
# Holds all 29,997 numbered markets to their promises. It takes several minutes, so run it by hand
# after a change to the rules, the geometry or site/src/branch. The test is written out to tmp/,
# since the gate would run it from anywhere else.
set -e
cd "$(dirname "$0")/.."
mkdir -p tmp
trap 'rm tmp/every_market.tests' EXIT
cat > tmp/every_market.tests <<'END'
import ../site/src/branch/builder { market_for }
import ../site/src/branch/numbered { MarketSize, Numbered, last_number }
import ../site/src/branch/promises { expect_promises_kept, expect_variety, fingerprint }

test "every numbered market is what it should be, and what it has always been" {
  set_time_limit(60m)
  (size, known) = each(
    (MarketSize.quiet, "41e7411dc8479517"),
    (:busy, "e1de6ddd30dfd746"),
    (:packed, "0da1984d7d07ba13"),
  )
  row = List.filled_by(last_number, i => market_for(Numbered { size, number: i + 1 }))
  expect_variety(row)
  expect fingerprint(row) == known
  for market in row { expect_promises_kept(market, size) }
}
END
stet test --optimized tmp/every_market.tests
