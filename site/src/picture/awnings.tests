import test_tabs { BrowserTab, css }
import ../helpers { press_all, silent_tab }

with test_tabs

// A test can't read an opacity, so this goes by the classes that set it.
fn shows_outline(tab: BrowserTab) -> Bool {
  tab.is_visible(css("#board:not(.on-show) .tint-red.outlined .landing"))
}

test "the red fan's dashed outline shows once the train has stopped beside it" {
  tab = silent_tab("/")
  press_all(tab, "t t")
  expect tab.count(css(".folded.tint-red")) == 1 and shows_outline(tab)
}

test "the outline shows, except while the train runs, after a clear and in the folded view" {
  (hints, keys, is_shown) = each(
    (0, "a", true),
    (0, "f", false),
    (0, "f f", true),
    (0, "t", false),
    (0, "t t", true),
    (0, "f t t", true),
    (0, "t t f", false),
    (0, "t t t", false),
    (2, "t t", true),
    (3, "t t", true),
    (4, "t t", false),
    (4, "t t up", true),
    (4, "up t t", true),
  )
  tab = silent_tab("/")
  for _ in 0..hints { tab.click("Hint") }
  press_all(tab, keys)
  expect shows_outline(tab) == is_shown
}
