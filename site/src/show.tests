import test_tabs { css }
import ./helpers {
  clear_through, drag, has_hinge, listed_faults, press_all, shows, solved_first_train, verdict,
}

with test_tabs

test "a click after a clear brings the handles back, and changes nothing else" {
  tab = solved_first_train(selecting: "red fan")
  press_all(tab, "t t")
  drag(tab, (13.0, 12.0), (13.0, 12.0))
  expect shows(tab, ".handles.tint-red") and shows(tab, ".tint-red.outlined .landing")
  expect verdict(tab) == [clear_through]
  drag(tab, (19.0, 17.0), (19.0, 15.0))
  expect has_hinge(tab, "12 18", "165.9")
  expect listed_faults(tab) == ["The red fan is in the train's way."]

  // The steps to undo are that drag, and then the last hint.
  tab.click("Undo")
  expect listed_faults(tab) == []
  tab.click("Undo")
  expect listed_faults(tab).has("The green kite needs a hinge across it.")
}

test "a click while the train runs brings no handles back, then or after the clear" {
  tab = solved_first_train(selecting: "red fan")
  tab.press("t")
  drag(tab, (13.0, 12.0), (13.0, 12.0))
  expect tab.is_visible("Skip ahead") and not shows(tab, ".handles")
  tab.press("t")
  expect verdict(tab) == [clear_through] and not shows(tab, ".handles")
}

test "the line under the toolbar says to click or tap just while a clear hides the handles" {
  tab = solved_first_train(selecting: "red fan")
  usual: List<Text> = [
    "Drag the red fan or its hinge. The dashed outline is where its flap will land.",
  ]
  for way_back in ["click", "nudge"] {
    tab.press("t")
    expect tab.texts(css(".guidance")) == usual
    press_all(tab, "t h a")
    expect tab.texts(css(".guidance")) == ["Click or tap the board to adjust your plan."]
    if way_back == "click" { drag(tab, (13.0, 12.0), (13.0, 12.0)) } else { tab.press("left") }
    expect shows(tab, ".handles") and tab.texts(css(".guidance")) == usual
  }

  // A run that doesn't clear the market hides nothing.
  press_all(tab, "t t")
  expect verdict(tab).size == 1 and tab.texts(css(".guidance")) == usual
}
