import test_tabs { css, open_tab }
import ./helpers { corners, drag, hold, kite, kite_at_start, listed_faults, press_all }

with test_tabs

// The post is at (60, 12), so a hinge along y = 9 makes a flap of all that's above it.
const kite_nose: List<Text> = ["52 6", "53.714 9", "60 0", "66.286 9", "68 6"]

test "the first market can be solved from the keyboard" {
  tab = open_tab("/")
  press_all(tab, "n right right right right up up up up up up up h up up up")
  press_all(tab, "n a left down down down down down down h down down down down")
  expect listed_faults(tab) == []
}

test "the buttons turn and nudge the selected awning" {
  tab = open_tab("/")
  tab.click("Select the green kite")
  tab.click("Turn clockwise")
  expect corners(tab, kite) == ["49 9", "63 1", "63 17", "69 9"]
  tab.click("Turn counterclockwise")
  expect corners(tab, kite) == kite_at_start
  for label in ["Nudge left", "Nudge left", "Nudge right", "Nudge down", "Nudge down", "Nudge up"] {
    tab.click(label)
  }

  expect corners(tab, kite) == ["51 7", "59 1", "59 21", "67 7"]
}

test "with the hinge tool, the same buttons add a hinge and tilt it" {
  tab = open_tab("/")
  tab.click("Select the green kite")
  tab.click("Hinge")
  tab.click("Turn clockwise")
  expect corners(tab, ".tint-green .flap .cloth") == kite_nose

  // At 45°, the hinge takes the nose from 9 above the center to 9 on its left.
  for _ in 0..6 { tab.click("Turn clockwise") }
  expect corners(tab, ".tint-green .landing .area").has("51 9")
}

test "with the hinge tool, a stroke may start on the cloth" {
  tab = open_tab("/")
  tab.click("Hinge")
  drag(tab, (56.0, 9.0), (64.0, 9.0))
  expect corners(tab, ".tint-green .flap .cloth") == kite_nose
}

test "Escape calls off a drag, even though the button is still down" {
  tab = open_tab("/")
  hold(tab, (60.0, 6.0), (50.0, 6.0))
  tab.press("escape")
  tab.point_at(css("#board"), 40.0, 12.0)
  tab.pointer_up()
  expect corners(tab, kite) == kite_at_start and tab.is_disabled("Undo")
}

test "a stroke where two awnings overlap hinges the selected one" {
  tab = open_tab("/")
  drag(tab, (60.0, 6.0), (34.0, 35.0))
  tab.click("Hinge")
  expect tab.has_text(css(".guidance"), "Draw a line across the green kite")
  drag(tab, (30.0, 36.0), (38.0, 36.0))
  expect tab.count(css(".tint-green .flap")) == 1 and tab.count(css(".tint-blue .flap")) == 0
}
