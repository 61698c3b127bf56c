import json { Json }
import test_tabs { BrowserTab, css, open_tab, wait }
import ./branch/builder
import ./branch/numbered
import ./helpers {
  all_eight_cleared, awning_headings, choose_market, clear_through, heading, listed_faults,
  open_branch_line, press_all, silent_tab, solve_by_hints, verdict,
}
import ./rules/markets { markets }

with test_tabs

const zero = "0 cleared, 0 without hints"

fn press_times(tab: BrowserTab, times: Int, forward: Str, back: Str) {
  for _ in 0..times.abs() {
    tab.press(if times > 0 { forward } else { back })
  }
}

// Keys in the solution of the numbered market that's open, for the awnings from `first` on. Those
// have to be as they start.
fn solve_by_hand(tab: BrowserTab, first: Size = 0) {
  market = builder.market_for(numbered.from_name(heading(tab)[0]) else panic("it has no number"))
  for i, awning in market.awnings {
    if i < first { continue }
    (start, goal) = (awning.start, awning.solution)
    hinge = goal.hinge else panic("a solution has no hinge")
    tab.click(css(".swatch:nth-child({i + 1})"))
    tab.press("a")
    press_times(tab, goal.turns - start.turns, "r", "e")
    press_times(tab, goal.center.x - start.center.x, "right", "left")
    press_times(tab, goal.center.y - start.center.y, "down", "up")
    press_all(tab, "h r")
    press_times(tab, hinge.pivot.y, "down", "up")
    press_times(tab, (hinge.heading - market.track.heading + 36) % 24 - 12, "r", "e")
  }
}

fn clear(tab: BrowserTab) {
  press_all(tab, "t t")
  expect verdict(tab) == [clear_through]
}

fn tallies(tab: BrowserTab) -> List<Text> {
  open_branch_line(tab)
  shown = tab.texts(css(".count"))
  tab.click("Close")
  shown
}

test "a tally counts a market once, and a hint only if it came before the first clear" {
  set_time_limit(120s)
  tab = silent_tab("/?market=busy-7")
  tab.click("Hint")
  tab.click("Undo")
  tab.reload()
  expect tallies(tab) == [zero, zero, zero]
  solve_by_hand(tab)
  clear(tab)
  expect tallies(tab) == [zero, "1 cleared, 0 without hints", zero]

  choose_market(tab, "Busy", "8")
  solve_by_hand(tab)
  clear(tab)
  expect tallies(tab) == [zero, "2 cleared, 1 without hints", zero]
  tab.click("Start over")
  solve_by_hints(tab)
  clear(tab)
  expect tallies(tab) == [zero, "2 cleared, 1 without hints", zero]

  choose_market(tab, "Busy", "6")
  solve_by_hints(tab)
  clear(tab)
  expect tallies(tab) == [zero, "3 cleared, 1 without hints", zero]
  tab.click("Next market")
  expect heading(tab) == ["Busy 9"]
  open_branch_line(tab)
  expect tab.is_checked("Busy") and tab.value("Number") == "1"
}

type Cover = starts_over | other_tab | tab_that_has_not_heard | earlier_page_saves | storage_full

test "nothing hides a hint from the tally" {
  set_time_limit(120s)
  tab = silent_tab("/?market=quiet-1")
  match each(Cover.all) {
    :starts_over => {
      tab.click("Hint")
      tab.click("Start over")
    }
    :other_tab => {
      other = open_tab("/")
      other.click("Hint")
      other.click("Undo")
      other.close()
    }
    :tab_that_has_not_heard => {
      hinted = `{"standings": [[{"size": "quiet", "number": 1}, "hinted"]]}`
      tab.store(:local, "awnings-branch-line", hinted, is_heard: false)
    }
    :earlier_page_saves => {
      tab.click("Hint")
      tab.store(:local, "awnings", `{"last_played": "Rush Hour", "plans": {}, "cleared": []}`)
      tab.reload()
    }
    :storage_full => {
      tab.set_storage_full(true)
      tab.click("Hint")
      tab.click("Undo")
      tab.set_storage_full(false)
    }
  }

  solve_by_hand(tab)
  clear(tab)
  tab.reload()
  expect tallies(tab) == ["1 cleared, 0 without hints", zero, zero]
}

test "if another tab saves while a hint is still unsaved, the clear isn't saved without it" {
  set_time_limit(120s)
  tab = silent_tab("/?market=quiet-1")
  tab.set_storage_full(true)
  tab.click("Hint")
  tab.click("Undo")
  tab.set_storage_full(false)
  open_tab("/?market=busy-1").click("Hint")
  solve_by_hand(tab)
  clear(tab)
  expect tab.is_visible("Your changes couldn't be saved on this device.")
  expect tallies(tab) == ["1 cleared, 0 without hints", zero, zero]
  tab.reload()
  expect tallies(tab) == [zero, zero, zero]
}

test "hints elsewhere don't count against a market, and each size has its own suggestion" {
  set_time_limit(120s)
  tab = silent_tab("/")
  tab.click("Hint")
  for (size, number) in [("Busy", "1"), ("Quiet", "2")] {
    choose_market(tab, size, number)
    tab.click("Hint")
  }

  choose_market(tab, "Quiet", "1")
  solve_by_hand(tab)
  clear(tab)
  expect tallies(tab) == ["1 cleared, 1 without hints", zero, zero]
  open_branch_line(tab)
  expect tab.value("Number") == "2"
  expect tab.texts(css(".about small"))
    == ["3 awnings. Try number 2.", "4 awnings. Try number 1.", "6 awnings. Try number 1."]
  tab.click("Busy")
  expect tab.value("Number") == "1"
}

test "a run that doesn't clear a market doesn't count" {
  tab = silent_tab("/?market=quiet-1")
  solve_by_hints(tab)
  press_all(tab, "a r t t")
  expect listed_faults(tab) != [] and verdict(tab).size == 1 and tallies(tab) == [zero, zero, zero]
}

test "tabs that run their trains at once are all counted, and a market that two clear counts once" {
  set_time_limit(120s)
  tabs = [
    silent_tab("/?market=quiet-1"), open_tab("/?market=quiet-1"), open_tab("/?market=quiet-2"),
  ]
  solve_by_hand(tabs[0])
  solve_by_hints(tabs[2])
  for tab in tabs {
    tab.set_frame_rate(10)
    tab.click("Send the train")
  }

  wait(12s)
  for tab in tabs {
    expect verdict(tab) == [clear_through]
      and tallies(tab) == ["2 cleared, 1 without hints", zero, zero]
  }
}

// The page wrote this before it had a Branch line, once hints had cleared all eight.
const earlier_save: Str = embed "eight_cleared.json"

test "an earlier save still opens, and the verdict for all eight belongs to those alone" {
  set_time_limit(120s)
  tab = silent_tab("/")
  tab.store(:local, "awnings", earlier_save)
  tab.reload()
  expect heading(tab) == ["Rush Hour"] and tallies(tab) == [zero, zero, zero]
  for market in markets {
    tab.click("{market.name}, cleared")
    expect listed_faults(tab) == []
  }

  press_all(tab, "t t")
  expect verdict(tab) == [all_eight_cleared]
  expect tab.texts(css(".verdict button")) == ["Branch line"]
  tab.click(css(".verdict button"))
  tab.click("Open market")
  expect heading(tab) == ["Quiet 1"]
  solve_by_hints(tab)
  clear(tab)
  expect tab.texts(css(".verdict button")) == ["Next market"]
    and tab.count(css(".station.cleared")) == 8
}

test "by awning, each heading follows its awning to a clear, which is tallied as ever" {
  set_time_limit(120s)
  tab = silent_tab("/?market=busy-4217")
  tab.click("By awning")
  others: List<Text> = ["Blue sail 5", "Green arrow 4", "Orange zigzag 5"]
  expect awning_headings(tab) == ["Red skirt 4"] + others
  sun_line = css(".findings[aria-label='Red skirt'] p", text: "These are in the sun:")
  expect tab.is_visible(sun_line)

  press_all(tab, "r right")
  press_times(tab, 10, "down", "up")
  expect awning_headings(tab)[0] == "Red skirt 2" and not tab.is_visible(sun_line)
  tab.click("Hint")
  expect awning_headings(tab) == ["Red skirt ✓"] + others

  solve_by_hand(tab, first: 1)
  expect awning_headings(tab) == ["Red skirt ✓", "Blue sail ✓", "Green arrow ✓", "Orange zigzag ✓"]
  expect tab.texts(css(".findings p")) == List.filled(4, "Ready for the train.")
  clear(tab)
  for choice in ["By problem", "By awning"] {
    tab.click(choice)
    expect verdict(tab) == [clear_through]
    expect tallies(tab) == [zero, "1 cleared, 0 without hints", zero]
  }
}
