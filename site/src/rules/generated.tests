// The types that tests of the eight markets generate their inputs from.
pub type MarketNumber = Int where 0 <= it < 8
pub type Turns = Int where 0 <= it < 4
