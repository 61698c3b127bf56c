import test_tabs { css, open_tab }
import ./geometry/grid { Point }
import ./helpers { corners, listed_faults, solve_by_hints }
import ./rules/generated { MarketNumber }
import ./rules/markets { markets }

type Step = Int where -2 <= it <= 2

test "a hint leaves alone an awning that works, though it isn't as the solution has it" {
  var plan = markets[0].starting_plan()
  plan[0] = plan[0].with_hinge_moved(Point(0, -1))
  expect next_hint(markets[0], plan, 0)?.awning == 1
}

test "hints lead from a near miss to a plan that works" (
  number: MarketNumber,
  slips: [(Step, Step); 6],
) {
  set_time_limit(120s)
  market = markets[number]
  var plan = market.solution()
  for i in 0..plan.size { plan[i] = plan[i].moved(Point(slips[i].0, slips[i].1)) }
  for _ in 0..2 * plan.size {
    hint = next_hint(market, plan, 0) else break
    plan[hint.awning] = hint.rigging
  }

  expect inspection.faults(Scene(market, plan)).is_empty()
}

test "a hint leaves a working hinge alone when a shared basket is in the sun" {
  market = markets[2]
  var plan = market.solution()
  plan[2] = plan[2].with_hinge_moved(Point(0, 1))
  expect inspection.faults(Scene(market, plan)).is_empty()

  // The green boot shares the mackerel with the orange fan, which hasn't been moved yet.
  plan[3] = market.awnings[3].start
  expect next_hint(market, plan, 2)?.awning == 3
}

// Every awning in turn is where the solution has it, with a hinge of the player's own, and all the
// others are where they start.
test "a hint changes just a hinge only if the awning's own fold or rigging is at fault" (
  slip: (Step, Step),
  notches: Step,
) {
  set_time_limit(120s)
  for market in markets {
    for i, awning in market.awnings {
      var plan = market.starting_plan()
      plan[i] = awning.solution.with_hinge_moved(Point(slip.0, slip.1)).with_hinge_tilted(notches)
      if next_hint(market, plan, i)?.awning != i { continue }
      expect inspection.faults(Scene(market, plan)).any(fault => match fault {
        :unshaded(_) => false
        :off_post(it) | :unhinged(it) | :on_track(it) | :on_lamppost(it, _) => it == i
        :clash(first, second) => first == i or second == i
      })
    }
  }
}

test "a hint places an awning, and the next one hinges it" with test_tabs {
  tab = open_tab("/")
  tab.click("Hint")
  expect corners(tab, ".tint-blue.selected .fixed .cloth") == ["31 22", "31 40", "45 26", "45 36"]
  expect tab.count(css(".tint-blue .flap")) == 0
  tab.click("Hint")
  expect not listed_faults(tab).any(fault => fault.contains("blue"))
  tab.click("Hint")
  tab.click("Hint")
  expect listed_faults(tab) == [] and tab.is_disabled("Hint")
}

test "a hint turns an awning back, and leaves its hinge for the next one" with test_tabs {
  tab = open_tab("/")
  solve_by_hints(tab)
  tab.click("Select the blue skirt")
  tab.press("r")
  tab.click("Hint")
  expect corners(tab, ".tint-blue .fixed .cloth") == ["31 22", "31 40", "45 26", "45 36"]
  expect listed_faults(tab)
    == ["The blue skirt is in the train's way.", "The blue skirt needs a hinge across it."]
  tab.click("Hint")
  expect listed_faults(tab) == []
}
