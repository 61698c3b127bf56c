import ../rules/markets { markets }

test parse_number {
  "1"                          => 1
  "9999"                       => 9999
  "00000000000000000000004217" => 4217
  "0"                          => none
  "10000"                      => none
  "18446744073709551617"       => none
  "3.5"                        => none
  "1e3"                        => none
  "+7"                         => none
  "-7"                         => none
  ""                           => none
}

test "a link's capitals and leading zeros don't matter" {
  slug = each("busy-4217", "Busy-04217", "BUSY-0004217")
  expect from_slug(slug) == Numbered { size: :busy, number: 4217 }
}

test "a link has to give a size and a number, and nothing else" {
  slug = each(
    "busy-0",
    "busy-10000",
    "huge-3",
    "busy",
    "busy-",
    "-3",
    "busy--3",
    "busy-3-4",
    "busy 3",
    "",
  )
  expect from_slug(slug) is none
}

test "every numbered market is known again by its name and by its link" {
  for size in MarketSize.all {
    for number in 1..=last_number {
      it = Numbered { size, number }
      expect from_name(it.name()) == it and from_slug(it.slug()) == it
    }
  }
}

expect Numbered { size: :busy, number: 4217 }.name() == "Busy 4217"
expect Numbered { size: :packed, number: 3 }.slug() == "packed-3"
expect markets.all(market => from_name(market.name) is none)
