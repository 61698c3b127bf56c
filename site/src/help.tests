import test_tabs { css, open_tab }
import ./helpers { press_all }

with test_tabs

test "the help gives the rules and the keys, and keys pressed there don't move anything" {
  tab = open_tab("/")
  tab.click("How to play")
  expect tab.has_text(css("dialog"), "Just touching is fine.")
  expect tab.has_text(css("dialog"), "Select the next awning")
  for words in ["Branch line", "1 to 9999", "Copy link", "without hints", "Next market"] {
    expect tab.has_text(css("dialog"), words)
  }

  expect tab.has_text(css("dialog"), "choose By problem, or By awning")
  press_all(tab, "right escape")
  expect tab.count(css("dialog")) == 0 and tab.is_disabled("Undo")
}
