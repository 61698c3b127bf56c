import random
import test_tabs { BrowserTab, css, open_tab }
import ./helpers { corners, listed_faults, press_all, solve_by_hints }

with test_tabs

const fan = ".tint-red .fixed .cloth"
const fan_at_start: List<Text> = ["15 6", "20 11", "20 18", "5 14", "5 18"]
const fan_nudged: List<Text> = ["16 6", "21 11", "21 18", "6 14", "6 18"]

test "each market keeps its own plan, and a reload comes back to the same one" {
  tab = open_tab("/")
  tab.press("right")
  tab.click("Turn About")
  expect tab.is_disabled("Undo") and tab.is_disabled("Start over")
  tab.reload()
  expect tab.texts(css("h2")) == ["Turn About"]
  tab.click("First Train")
  expect corners(tab, fan) == fan_nudged
}

test "leaving a large market with its last awning selected selects the next one's first" {
  tab = open_tab("/")
  tab.click("Rush Hour")
  tab.click("Select the teal boot")
  tab.click("Lamplighter")
  expect tab.attribute("Select the red kite", "aria-pressed") == "true"
}

test "starting over can be undone" {
  tab = open_tab("/")
  tab.press("right")
  tab.click("Start over")
  expect corners(tab, fan) == fan_at_start
  tab.click("Undo")
  expect corners(tab, fan) == fan_nudged
}

test "one Redo leaves the rest of the history to undo and redo" {
  tab = open_tab("/")
  for button in ["Nudge right", "Nudge right", "Undo", "Undo", "Redo"] { tab.click(button) }
  expect tab.is_enabled("Undo") and tab.is_enabled("Redo")
  tab.click("Redo")
  expect corners(tab, fan) == ["17 6", "22 11", "22 18", "7 14", "7 18"]
  for _ in 0..2 { tab.click("Undo") }
  expect corners(tab, fan) == fan_at_start
}

test "Undo and Redo go back and forth through all of this tab's steps, in any order" {
  set_time_limit(120s)
  var rng = random.new(each(0..4))
  tab = open_tab("/")

  // Every step nudges the fan right, so its place tells which plan is on the board.
  var now = 0, latest = 0
  for _ in 0..30 {
    key = ["right", "ctrl+z", "ctrl+shift+z"][rng.below(3)]
    tab.press(key)
    match key {
      "ctrl+z" => now = max(now - 1, 0)
      "ctrl+shift+z" => now = min(now + 1, latest)
      else => (now, latest) = (now + 1, now + 1)
    }

    expect corners(tab, fan).has("{15 + now} 6")
    expect tab.is_enabled("Undo") == (now > 0)
    expect tab.is_enabled("Redo") == (now < latest)
  }
}

test "Undo and Redo don't outlast a reload or a change of market" {
  tab = open_tab("/")
  press_all(tab, "right right ctrl+z")
  if each(true, false) {
    tab.reload()
  } else {
    tab.click("Turn About")
    tab.click("First Train")
  }

  expect corners(tab, fan) == fan_nudged and tab.is_disabled("Undo") and tab.is_disabled("Redo")
}

test "a hint places an awning, and the next one hinges it" {
  tab = open_tab("/")
  tab.click("Hint")
  expect corners(tab, ".tint-blue.selected .fixed .cloth") == ["31 22", "31 40", "45 26", "45 36"]
  expect tab.count(css(".tint-blue .flap")) == 0
  tab.click("Hint")
  expect not listed_faults(tab).any(fault => fault.contains("blue"))
  tab.click("Hint")
  tab.click("Hint")
  expect listed_faults(tab) == [] and tab.is_disabled("Hint")
}

test "a hint turns an awning back, and leaves its hinge for the next one" {
  tab = open_tab("/")
  solve_by_hints(tab)
  tab.click("Select the blue skirt")
  tab.press("r")
  tab.click("Hint")
  expect corners(tab, ".tint-blue .fixed .cloth") == ["31 22", "31 40", "45 26", "45 36"]
  expect listed_faults(tab)
    == ["The blue skirt is in the train's way.", "The blue skirt needs a hinge across it."]
  tab.click("Hint")
  expect listed_faults(tab) == []
}

test "another tab's change shows, and can't be undone from here" {
  tab = open_tab("/")
  tab.press("left")
  other = open_tab("/")
  press_all(other, "right right")
  expect corners(tab, fan) == fan_nudged and tab.is_disabled("Undo")
  other.click("Rush Hour")
  expect tab.texts(css("h2")) == ["First Train"]
}

test "the game goes on when nothing can be saved" {
  tab = open_tab("/")
  tab.set_storage_full(true)
  press_all(tab, "right right left")
  expect corners(tab, fan) == fan_nudged
  press_all(tab, "ctrl+z ctrl+z ctrl+z")
  expect corners(tab, fan) == fan_at_start
}

test "a saved plan that doesn't fit is passed over" {
  saved = each(
    `{"plans": {"First Train": [{"center": {"x": 1, "y": 1}}]}}`,
    `{"plans": {"First Train": [{"center": {"x": 9999999999, "y": 1}}]}}`,
    `{"last_played": "Gone"}`,
    "nonsense",
  )
  tab = open_tab("/")
  tab.store(:local, "awnings", saved)
  tab.reload()
  expect corners(tab, fan) == fan_at_start
}

test "a saved plan of the right size is passed over if a number in it is out of range" {
  rest = `{"center": {"x": 34, "y": 38}}, {"center": {"x": 60, "y": 9}}`
  (first, is_used) = each(
    (`{"center": {"x": 72, "y": 48}, "turns": 3}`, true),
    (`{"center": {"x": 73, "y": 48}}`, false),
    (`{"center": {"x": 1, "y": 1}, "turns": 4}`, false),
    (`{"center": {"x": 1, "y": 1}, "hinge": {"pivot": {"x": 11, "y": 0}, "heading": 23}}`, true),
    (`{"center": {"x": 1, "y": 1}, "hinge": {"pivot": {"x": 12, "y": 0}, "heading": 0}}`, false),
    (`{"center": {"x": 1, "y": 1}, "hinge": {"pivot": {"x": 0, "y": 0}, "heading": 24}}`, false),
  )
  tab = open_tab("/")
  tab.store(:local, "awnings", `{"plans": {"First Train": [` + "{first}, {rest}" + `]}}`)
  tab.reload()
  expect tab.is_disabled("Start over") != is_used
  expect (corners(tab, fan) == fan_at_start) != is_used
}

test "starting over can still be undone once another tab has opened a market" {
  tab = open_tab("/")
  other = open_tab("/")
  tab.press("right")
  tab.click("Start over")
  other.click("Rush Hour")
  tab.press("ctrl+z")
  expect corners(tab, fan) == fan_nudged
}

test "Undo and Redo are kept, whatever another tab saves, unless it changes this plan" {
  set_time_limit(120s)
  tab = open_tab("/")
  other = open_tab("/")
  press_all(tab, "right right ctrl+z")
  (buttons, changes_plan) = each(
    ("Sound", false),
    ("Lamplighter", false),
    ("Lamplighter,Nudge up", false),
    ("Sound,Lamplighter,Hint,Hint,Hint,Hint,Send the train,Skip ahead", false),
    ("Nudge up", true),
    ("Start over", true),
    ("Nudge up,Undo", true),
    ("Nudge up,Lamplighter", true),
  )
  for button in buttons.split(',') { other.click(button) }
  expect tab.is_disabled("Undo") == changes_plan and tab.is_disabled("Redo") == changes_plan

  // The next step here is undone to the plan that it was made on, and leaves the other's work.
  before = corners(tab, fan)
  others_faults = listed_faults(other)
  press_all(tab, "down ctrl+z")
  expect corners(tab, fan) == before and listed_faults(other) == others_faults
  expect tab.is_disabled("Undo") == changes_plan
}

test "a number out of range in one market's plan doesn't lose the cleared markets" {
  tab = open_tab("/")
  off_board = `[{"center": {"x": 73, "y": 1}}, {"center": {"x": 1, "y": 1}}]`
  tab.store(
    :local,
    "awnings",
    `{"cleared": ["Turn About"], "plans": {"Lamplighter": ` + off_board + "}}",
  )
  tab.reload()
  expect tab.texts(css(".station.cleared")) == ["2"]
}

const full_save =
  `{"last_played": "Turn About", "cleared": ["First Train", "Elbow Room"], "plans": {`
    + `"First Train": [{"center": {"x": 11, "y": 12}, "turns": 1}, {"center": {"x": 13, "y": 14}}, `
    + `{"center": {"x": 15, "y": 16}, "hinge": {"pivot": {"x": 2, "y": 3}, "heading": 19}}], `
    + `"Lamplighter": [{"center": {"x": 21, "y": 22}}, {"center": {"x": 23, "y": 24}}]}}`

const all_parts: List<Text> = ["cleared 1", "cleared 5", "last played", "plan 1", "plan 4"]

// The parts of `full_save` that the page shows, found by visiting each market that has a plan.
fn parts_kept(tab: BrowserTab) -> List<Text> {
  var kept = tab.texts(css(".station.cleared")).map(number => "cleared {number}")
  if tab.texts(css("h2")) == ["Turn About"] { kept.push("last played") }
  for number in ["1", "4"] {
    tab.click(css(".station", text: number))
    if not tab.is_disabled("Start over") { kept.push("plan {number}") }
  }

  kept
}

test "a part of the save that can't be read costs only that part, even after the next save" {
  set_time_limit(120s)
  (value, part) = each(
    (`"Turn About"`, "last played"),
    (`"Elbow Room"`, "cleared 5"),
    (`{"x": 13, "y": 14}`, "plan 1"),
    ("19", "plan 1"),
    ("21", "plan 4"),
  )
  damaged = full_save.replace(value, each("-99", "true", "[0.5]"))
  others = all_parts.filter(it => it != part)

  tab = open_tab("/")
  tab.store(:local, "awnings", damaged)
  tab.reload()
  expect parts_kept(tab) == others

  // Visiting the markets has saved which was played last.
  tab.reload()
  expect parts_kept(tab) == others.filter(it => it != "last played")
  expect tab.stored_keys(:local).any(key => tab.stored(:local, key) == damaged)
}
