// Which market is meant: one of the eight on the main line, or one on the Branch line.
import ./branch/builder
import ./branch/numbered { Numbered }
import ./rules/market { Market }
import ./rules/markets { markets }

pub type Stop = main(index: Size) | branch(Numbered)

pub fn named(name: Str) -> Stop? {
  if numbered.from_name(name) is some(found) { return :branch(found) }
  :main(try markets.find_where(market => market.name == name))
}

pub fn Stop.market(self) -> Market {
  match self {
    :main(index) => markets[index]
    :branch(wanted) => builder.market_for(wanted)
  }
}
