import test_tabs { open_tab }
import ./helpers { corners, kite, kite_at_start, kite_nose }

with test_tabs

test "the buttons turn and nudge the selected awning" {
  tab = open_tab("/")
  tab.click("Select the green kite")
  tab.click("Turn clockwise")
  expect corners(tab, kite) == ["49 9", "63 1", "63 17", "69 9"]
  tab.click("Turn counterclockwise")
  expect corners(tab, kite) == kite_at_start
  for label in ["Nudge left", "Nudge left", "Nudge right", "Nudge down", "Nudge down", "Nudge up"] {
    tab.click(label)
  }

  expect corners(tab, kite) == ["51 7", "59 1", "59 21", "67 7"]
}

test "with the hinge tool, the same buttons add a hinge and tilt it" {
  tab = open_tab("/")
  tab.click("Select the green kite")
  tab.click("Hinge")
  tab.click("Turn clockwise")
  expect corners(tab, ".tint-green .flap .cloth") == kite_nose

  // At 45°, the hinge takes the nose from 9 above the center to 9 on its left.
  for _ in 0..6 { tab.click("Turn clockwise") }
  expect corners(tab, ".tint-green .landing .area").has("51 9")
}
