import json
import test_tabs { BrowserTab, css, open_tab }
import ./branch/ledger { Ledger }
import ./branch/numbered { Numbered }
import ./helpers { clear_through, heading, listed_faults, press_all, silent_tab, solve_by_hints }

with test_tabs

test "hints clear a numbered market, and Next market opens the next of its size" {
  (slug, presses, next) =
    each(("quiet-1", 6, "Quiet 2"), ("busy-5000", 8, "Busy 5001"), ("packed-9999", 12, "Packed 1"))
  tab = silent_tab("/?market={slug}")
  for _ in 0..presses { tab.click("Hint") }
  expect listed_faults(tab) == []
  press_all(tab, "t t")
  expect helpers.verdict(tab) == [clear_through]
  tab.click("Next market")
  expect heading(tab) == [next] and helpers.verdict(tab) == []
  expect tab.address() == "/?market={next.lower_ascii().replace(" ", "-")}"
  expect tab.count(css(".station.cleared")) == 0
}

test "Next market works from the keyboard, and the keys then play the market that it opens" {
  tab = silent_tab("/?market=quiet-1")
  solve_by_hints(tab)
  press_all(tab, "t t")
  tab.press_in("Next market", "enter")
  tab.press("r")
  expect heading(tab) == ["Quiet 2"] and tab.is_enabled("Undo")
}

test "the last market of a size has the usual verdict, and no Next market" {
  set_time_limit(120s)
  var all_but_one = Ledger()
  for number in 2..=9999 { all_but_one.note(Numbered { size: :quiet, number }, :clear) }
  tab = silent_tab("/?market=quiet-2")
  tab.store(:local, "awnings-branch-line", json.encode(all_but_one))
  solve_by_hints(tab)
  press_all(tab, "t t")
  tab.click("Next market")
  expect heading(tab) == ["Quiet 1"]
  solve_by_hints(tab)
  press_all(tab, "t t")
  expect helpers.verdict(tab) == [clear_through] and tab.count(css(".verdict button")) == 0
}
