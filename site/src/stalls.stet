// Which awning each basket is meant for. That's only a clue, since any awning's shade will do.
import ./geometry/shape { Shape }
import ./rules/market { Market }
import ./rules/scene { Scene }

// Returns two awnings for each basket, which are the same one unless the basket is shared.
pub fn keepers(market: Market) -> List<(Size, Size)> {
  claim result.size == market.baskets.size
  claim every pair in result { pair.0 <= pair.1 < market.awnings.size }

  solved = Scene(market, market.solution())
  solved.baskets.map(
    basket => keepers_of(solved, basket) else panic("the solution leaves a basket in the sun")
  )
}

fn keepers_of(solved: Scene, basket: Shape) -> (Size, Size)? {
  canopies = solved.canopies
  if canopies.find_where(it => basket.without(it.open).is_empty()) is some(only) {
    return (only, only)
  }

  first = try canopies.find_where(it => not basket.intersection(it.open).is_empty())
  last = try canopies.find_last_where(it => not basket.intersection(it.open).is_empty())
  (first, last)
}
