// Which awning each basket is meant for, and so which awnings a fault concerns. A basket's color
// is only a clue, since any awning's shade will do.
import ./geometry/shape { Shape }
import ./rules/inspection { Fault }
import ./rules/market { Market }
import ./rules/scene { Scene }

// The awnings that a basket or a fault belongs to, in the toolbar's order. They're the same one
// unless it's shared.
pub data Owners { first: Size, second: Size }

pub fn Owners.only(awning: Size) -> Owners { Owners { first: awning, second: awning } }

pub fn Owners.has(self, awning: Size) -> Bool { awning == @first or awning == @second }

pub fn Owners.is_shared(self) -> Bool { @first != @second }

// The owners of each basket, whose colors are on its rim.
pub fn keepers(market: Market) -> List<Owners> {
  claim result.size == market.baskets.size
  claim every pair in result { pair.first <= pair.second < market.awnings.size }

  solved = Scene(market, market.solution())
  solved.baskets.map(
    basket => keepers_of(solved, basket) else panic("the solution leaves a basket in the sun")
  )
}

fn keepers_of(solved: Scene, basket: Shape) -> Owners? {
  canopies = solved.canopies
  if canopies.find_where(it => basket.without(it.open).is_empty()) is some(awning) {
    return Owners.only(awning)
  }

  first = try canopies.find_where(it => not basket.intersection(it.open).is_empty())
  second = try canopies.find_last_where(it => not basket.intersection(it.open).is_empty())
  Owners { first, second }
}

// The awnings that a fault concerns, given the market's `keepers`.
pub fn concerned(fault: Fault, rims: [Owners]) -> Owners {
  match fault {
    :unshaded(basket) => rims[basket]
    :off_post(i) | :unhinged(i) | :on_track(i) | :on_lamppost(i, _) => Owners.only(i)
    :clash(first, second) => Owners { first, second }
  }
}
