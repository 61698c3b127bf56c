import test_tabs { BrowserTab, css, open_tab }
import ../helpers { press_all }

with test_tabs

// A test can't read an opacity, so this goes by the classes that set it.
fn shows_outline(tab: BrowserTab) -> Bool {
  tab.is_visible(css("#board:not(.on-show) .tint-red:not(.folded) .landing"))
}

test "the red fan's dashed outline shows once the train has stopped beside it" {
  tab = open_tab("/")
  tab.click("Sound")
  press_all(tab, "t t")
  expect tab.count(css(".folded.tint-red")) == 1 and shows_outline(tab)
}
