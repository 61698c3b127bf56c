fn busy(number: Number) -> Numbered { Numbered { size: :busy, number } }

fn all_busy_but(numbers: [Int]) -> Ledger {
  var ledger = Ledger()
  for number in 1..=last_number {
    if not numbers.has(number) { ledger.note(busy(number), :clear) }
  }

  ledger
}

test "a market counts once, and only a hint before its first clear counts against it" {
  var ledger = Ledger()
  for (number, deed) in [
    (1, Deed.hint),
    (2, :hint), (2, :clear), (2, :clear),
    (3, :clear), (3, :hint), (3, :clear),
    (4, :clear),
  ] {
    ledger.note(busy(number), deed)
  }

  expect ledger.tally(:busy) == Tally { cleared: 3, without_hints: 2 }
  expect ledger.tally(:quiet) == Tally { cleared: 0, without_hints: 0 }
  expect ledger.lowest_uncleared(:busy) == busy(1) and ledger.next_uncleared(busy(1)) == busy(5)
}

test "the next market is found by going round, until there's none left" {
  expect all_busy_but([7, 9999]).next_uncleared(busy(8)) == busy(9999)
  expect all_busy_but([7, 9]).next_uncleared(busy(10)) == busy(7)
  expect all_busy_but([1]).next_uncleared(busy(9999)) == busy(1)
  full = all_busy_but([])
  expect full.next_uncleared(busy(5)) is none and full.lowest_uncleared(:busy) is none
  expect full.tally(:busy) == Tally { cleared: 9999, without_hints: 9999 }
}

const saved = `{"standings":[[{"size":"busy","number":7},"cleared_without_hints"],`
  + `[{"size":"busy","number":8},"cleared_with_hints"]]}`

test "a saved ledger reads back" {
  expect read_saved(saved).map(ledger => json.encode(ledger)) == saved
}

test "a damaged entry costs only itself, and never makes a market one without hints" {
  (from, to) = each((`"cleared_without_hints"`, "true"), ("7", "10000"))
  var ledger = read_saved(saved.replace(from, to)) else panic("nothing was read")
  expect ledger.tally(:busy) == Tally { cleared: 1, without_hints: 0 }
  if to == "true" {
    ledger.note(busy(7), :clear)
    expect ledger.tally(:busy) == Tally { cleared: 2, without_hints: 0 }
  }
}
