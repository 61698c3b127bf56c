// What comes of sending the train.
import ./rules/inspection { faults }
import ./rules/market { Market }
import ./rules/rigging { Rigging }
import ./rules/scene { Scene }

// After `scraped`, the train got by, but something else was wrong.
pub type Outcome = cleared | scraped | stopped(awning: Size)

// `blocker` is the awning that the train had to stop for, if there was one.
pub fn outcome_of(market: Market, plan: [Rigging], blocker: Size?) -> Outcome {
  // A market is cleared just when the train gets through with nothing on the list.
  claim (result == :cleared) == (blocker is none and faults(Scene(market, plan)).is_empty())

  // The train is said to have stopped just when it did, and for the awning that stopped it.
  claim every awning: Size { (result == :stopped(awning)) == (blocker == awning) }

  if blocker is some(awning) { return :stopped(awning) }
  if faults(Scene(market, plan)).is_empty() { :cleared } else { :scraped }
}
