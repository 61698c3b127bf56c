import test_tabs { BrowserTab, css, open_tab }
import ./helpers { press_all }

with test_tabs

fn is_pressed(tab: BrowserTab, button: Str) -> Bool {
  tab.attribute(button, "aria-pressed") == "true"
}

test "the tool, Folded, the selection and Undo last until another market is opened" {
  tab = open_tab("/")
  for button in ["Select the green kite", "Nudge left", "Hinge", "Folded"] { tab.click(button) }
  for button in ["By awning", "By problem", "First Train"] {
    tab.click(button)
    expect is_pressed(tab, "Hinge") and tab.is_checked("Folded")
    expect is_pressed(tab, "Select the green kite") and tab.is_enabled("Undo")
  }

  tab.click("Turn About")
  expect is_pressed(tab, "Awning") and not tab.is_checked("Folded")
  expect is_pressed(tab, "Select the red boot") and tab.is_disabled("Undo")
}

test "Undo and Redo don't carry over to a market that has the very same plan" {
  row = `[{"center": {"x": 10, "y": 10}}, {"center": {"x": 30, "y": 10}}, `
    + `{"center": {"x": 50, "y": 10}}]`
  tab = open_tab("/")
  tab.store(:local, "awnings", `{"plans": {"First Train": ` + row + `, "Turn About": ` + row + "}}")
  tab.reload()
  press_all(tab, "right left")
  expect tab.is_enabled("Undo")
  tab.click("Turn About")
  expect tab.is_enabled("Start over") and tab.is_disabled("Undo") and tab.is_disabled("Redo")
}
