import random
import test_tabs { BrowserTab, css, open_tab }
import ./helpers {
  corners, fan, fan_at_start, fan_nudged, hold, kite, kite_at_start, listed_faults, press_all,
}

with test_tabs

fn is_pressed(tab: BrowserTab, button: Str) -> Bool {
  tab.attribute(button, "aria-pressed") == "true"
}

test "leaving a large market with its last awning selected selects the next one's first" {
  tab = open_tab("/")
  tab.click("Rush Hour")
  tab.click("Select the teal boot")
  tab.click("Lamplighter")
  expect tab.attribute("Select the red kite", "aria-pressed") == "true"
}

test "the tool, Folded, the selection and Undo last until another market is opened" {
  tab = open_tab("/")
  for button in ["Select the green kite", "Nudge left", "Hinge", "Folded"] { tab.click(button) }
  for button in ["By awning", "By problem", "First Train"] {
    tab.click(button)
    expect is_pressed(tab, "Hinge") and tab.is_checked("Folded")
    expect is_pressed(tab, "Select the green kite") and tab.is_enabled("Undo")
  }

  tab.click("Turn About")
  expect is_pressed(tab, "Awning") and not tab.is_checked("Folded")
  expect is_pressed(tab, "Select the red boot") and tab.is_disabled("Undo")
}

test "a whole drag is one step to undo, and a click is none" {
  tab = open_tab("/")
  helpers.drag(tab, (60.0, 6.0), (60.0, 6.0))
  expect tab.is_disabled("Undo")
  hold(tab, (60.0, 6.0), (50.0, 6.0))
  tab.point_at(css("#board"), 59.0, 12.0)
  tab.pointer_up()
  tab.click("Undo")
  expect corners(tab, kite) == kite_at_start and tab.is_disabled("Undo")
  tab.click("Redo")
  expect corners(tab, kite) == ["51 12", "59 26", "59 6", "67 12"] and tab.is_disabled("Redo")
}

test "starting over can be undone" {
  tab = open_tab("/")
  tab.press("right")
  tab.click("Start over")
  expect corners(tab, fan) == fan_at_start
  tab.click("Undo")
  expect corners(tab, fan) == fan_nudged
}

test "one Redo leaves the rest of the history to undo and redo" {
  tab = open_tab("/")
  for button in ["Nudge right", "Nudge right", "Undo", "Undo", "Redo"] { tab.click(button) }
  expect tab.is_enabled("Undo") and tab.is_enabled("Redo")
  tab.click("Redo")
  expect corners(tab, fan) == ["17 6", "22 11", "22 18", "7 14", "7 18"]
  for _ in 0..2 { tab.click("Undo") }
  expect corners(tab, fan) == fan_at_start
}

test "Undo and Redo go back and forth through all of this tab's steps, in any order" {
  set_time_limit(120s)
  var rng = random.new(each(0..4))
  tab = open_tab("/")

  // Every step nudges the fan right, so its place tells which plan is on the board.
  var now = 0, latest = 0
  for _ in 0..30 {
    key = ["right", "ctrl+z", "ctrl+shift+z"][rng.below(3)]
    tab.press(key)
    match key {
      "ctrl+z" => now = max(now - 1, 0)
      "ctrl+shift+z" => now = min(now + 1, latest)
      else => (now, latest) = (now + 1, now + 1)
    }

    expect corners(tab, fan).has("{15 + now} 6")
    expect tab.is_enabled("Undo") == (now > 0)
    expect tab.is_enabled("Redo") == (now < latest)
  }
}

test "Undo and Redo don't outlast a reload or a change of market" {
  tab = open_tab("/")
  press_all(tab, "right right ctrl+z")
  if each(true, false) {
    tab.reload()
  } else {
    tab.click("Turn About")
    tab.click("First Train")
  }

  expect corners(tab, fan) == fan_nudged and tab.is_disabled("Undo") and tab.is_disabled("Redo")
}

test "Undo and Redo don't carry over to a market that has the very same plan" {
  row = `[{"center": {"x": 10, "y": 10}}, {"center": {"x": 30, "y": 10}}, `
    + `{"center": {"x": 50, "y": 10}}]`
  tab = open_tab("/")
  tab.store(:local, "awnings", `{"plans": {"First Train": ` + row + `, "Turn About": ` + row + "}}")
  tab.reload()
  press_all(tab, "right left")
  expect tab.is_enabled("Undo")
  tab.click("Turn About")
  expect tab.is_enabled("Start over") and tab.is_disabled("Undo") and tab.is_disabled("Redo")
}

test "another tab's change shows, and can't be undone from here" {
  tab = open_tab("/")
  tab.press("left")
  other = open_tab("/")
  press_all(other, "right right")
  expect corners(tab, fan) == fan_nudged and tab.is_disabled("Undo")
  other.click("Rush Hour")
  expect tab.texts(css("h2")) == ["First Train"]
}

test "starting over can still be undone once another tab has opened a market" {
  tab = open_tab("/")
  other = open_tab("/")
  tab.press("right")
  tab.click("Start over")
  other.click("Rush Hour")
  tab.press("ctrl+z")
  expect corners(tab, fan) == fan_nudged
}

test "Undo and Redo are kept, whatever another tab saves, unless it changes this plan" {
  set_time_limit(120s)
  tab = open_tab("/")
  other = open_tab("/")
  press_all(tab, "right right ctrl+z")
  (buttons, changes_plan) = each(
    ("Sound", false),
    ("Lamplighter", false),
    ("Lamplighter,Nudge up", false),
    ("Sound,Lamplighter,Hint,Hint,Hint,Hint,Send the train,Skip ahead", false),
    ("Nudge up", true),
    ("Start over", true),
    ("Nudge up,Undo", true),
    ("Nudge up,Lamplighter", true),
  )
  for button in buttons.split(',') { other.click(button) }
  expect tab.is_disabled("Undo") == changes_plan and tab.is_disabled("Redo") == changes_plan

  // The next step here is undone to the plan that it was made on, and leaves the other's work.
  before = corners(tab, fan)
  others_faults = listed_faults(other)
  press_all(tab, "down ctrl+z")
  expect corners(tab, fan) == before and listed_faults(other) == others_faults
  expect tab.is_disabled("Undo") == changes_plan
}
