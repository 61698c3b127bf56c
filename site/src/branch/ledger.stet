// Which numbered markets have been cleared, and whether that took a hint.
import json { Json }
import ./numbered { MarketSize, Number, Numbered, last_number }

// A market is `hinted` from its first hint until its first clear, which settles it for good.
pub type Standing = hinted | cleared_with_hints | cleared_without_hints

Standing is Json

pub type Deed = hint | clear

table after(standing: Standing?, deed: Deed) -> Standing {
  none or some(:hinted)        | :hint  => :hinted
  none                         | :clear => :cleared_without_hints
  some(:hinted)                | :clear => :cleared_with_hints
  some(:cleared_with_hints)    | _      => :cleared_with_hints
  some(:cleared_without_hints) | _      => :cleared_without_hints
}

// A market that has had neither a hint nor a clear isn't in it.
pub type Ledger { standings: Map<Numbered, Standing> = Map() }

pub Ledger is Json

pub data Tally { cleared: Int, without_hints: Int }

pub fn Ledger.new() -> Ledger { Ledger {} }

// An entry that can't be read costs none of the others. If its market can be made out, that's taken
// to have had a hint, which is the one guess that can't flatter a tally.
pub fn read_saved(text: Str) -> Ledger? {
  if json.try_decode<Ledger>(text) is some(whole) { return whole }
  doc = try json.parse_object(text)
  var ledger = Ledger()
  for entry in doc.at("standings").as_list() else json.no_items {
    market = entry.item(0).decode<Numbered>() catch _ { continue }
    ledger.standings[market] = entry.item(1).decode<Standing>() catch _ { Standing.hinted }
  }

  ledger
}

pub fn Ledger.note(edit self, market: Numbered, deed: Deed) {
  @standings[market] = after(@standings.get(market), deed)
}

pub fn Ledger.is_cleared(self, market: Numbered) -> Bool {
  @standings.get(market) is some(:cleared_with_hints | :cleared_without_hints)
}

pub fn Ledger.is_cleared_without_hints(self, market: Numbered) -> Bool {
  @standings.get(market) == :cleared_without_hints
}

// Whatever the player does, and in whatever order, the ledger says what became of each market. The
// page makes these calls one at a time, so this is here only to be proved.
pub fn ledger_after(deeds: [(Numbered, Deed)], market: Numbered) -> Ledger {
  claim result.is_cleared(market) == deeds.has((market, :clear))
  claim result.is_cleared_without_hints(market) == has_clear_before_any_hint(deeds, market)

  var ledger = Ledger()
  for done, (subject, deed) in deeds {
    // The claims hold of the deeds so far.
    invariant ledger.is_cleared(market) == deeds[..done].has((market, :clear))
    invariant ledger.is_cleared_without_hints(market)
      == has_clear_before_any_hint(deeds[..done], market)
    invariant (ledger.standings.get(market) is none)
      == not (deeds[..done].has((market, :clear)) or deeds[..done].has((market, :hint)))

    ledger.note(subject, deed)
  }

  ledger
}

spec fn has_clear_before_any_hint(deeds: [(Numbered, Deed)], market: Numbered) -> Bool {
  any i in 0..deeds.size {
    deeds[i] == (market, :clear) and every j in 0..i { deeds[j] != (market, :hint) }
  }
}

pub fn Ledger.tally(self, size: MarketSize) -> Tally {
  // Each market of this size counts once.
  claim result.cleared == @standings.keys().count(it => it.size == size and @is_cleared(it))
  claim result.without_hints
    == @standings.keys().count(it => it.size == size and @is_cleared_without_hints(it))

  Tally {
    cleared: @standings.count((it, standing) => it.size == size and standing != :hinted),
    without_hints: @standings.count(
      (it, standing) => it.size == size and standing == :cleared_without_hints
    ),
  }
}

pub fn Ledger.lowest_uncleared(self, size: MarketSize) -> Numbered? {
  claim if result is some(found) { found.size == size and not @is_cleared(found) }
  claim every number: Number {
    @is_cleared(Numbered { size, number }) or (result is some(found) and found.number <= number)
  }

  @first_uncleared(size, 1)
}

// The next of its size that isn't cleared, going round from the last number to the first.
pub fn Ledger.next_uncleared(self, market: Numbered) -> Numbered? {
  claim if result is some(found) { found.size == market.size and not @is_cleared(found) }
  claim every number: Number {
    @is_cleared(Numbered { size: market.size, number })
      or (result is some(found)
        and stops_from(market.number, found.number) <= stops_from(market.number, number))
  }

  if @first_uncleared(market.size, market.number + 1) is some(later) { return later }
  @lowest_uncleared(market.size)
}

spec fn stops_from(start: Number, end: Number) -> Int {
  if end > start { end - start } else { 9999 - start + end }
}

fn Ledger.first_uncleared(self, size: MarketSize, from: Int) -> Numbered? {
  for number in from..=last_number {
    if not @is_cleared(Numbered { size, number }) { return Numbered { size, number } }
  }

  none
}
