// Gives away a solution one step at a time: where an awning hangs, and once it's there, its hinge.
import ./gesture { Change }
import ./rules/inspection
import ./rules/market { Market }
import ./rules/rigging { Rigging }
import ./rules/scene { Scene }
import ./stalls

// Most awnings can be rigged in many ways, so one that's in no trouble is left as the player has
// it. Of the rest, the selected one comes first. Returns none if nothing's wrong.
pub fn next_hint(market: Market, plan: [Rigging], selected: Size) -> Change? {
  // A hint is one step: the solution's place and turn with no hinge, or else just its hinge.
  claim if result is some(hint) {
    (before, goal) = (plan[hint.awning], market.awnings[hint.awning].solution)
    hint.rigging
      == if before.center == goal.center and before.turns == goal.turns {
        goal
      } else {
        Rigging { center: goal.center, turns: goal.turns }
      }
  }

  solution = market.solution()
  troubled = awnings_in_trouble(market, plan)
  for offset in 0..plan.size {
    awning = (selected + offset) % plan.size
    (current, answer) = (plan[awning], solution[awning])
    if current == answer or not troubled.has(awning) { continue }
    return Change {
      awning,
      rigging: if is_in_place(market, plan, awning) {
        answer
      } else {
        Rigging { ..answer, hinge: none }
      },
    }
  }

  none
}

fn is_in_place(market: Market, plan: [Rigging], awning: Size) -> Bool {
  (current, answer) = (plan[awning], market.awnings[awning].solution)
  current.center == answer.center and current.turns == answer.turns
}

fn awnings_in_trouble(market: Market, plan: [Rigging]) -> List<Size> {
  keepers = stalls.keepers(market)
  var troubled = List<Size>()
  for fault in inspection.faults(Scene(market, plan)) {
    owners = stalls.concerned(fault, keepers)
    for awning in [owners.first, owners.second] {
      // An awning that's in place is doing its share of the shading, whatever its hinge.
      is_excused = fault is :unshaded(_) and is_in_place(market, plan, awning)
      if not is_excused { troubled.push(awning) }
    }
  }

  troubled
}
