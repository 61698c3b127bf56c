import test_tabs { css, open_tab }
import ./helpers { silent_tab, verdict }

with test_tabs

test "a key that's held down repeats a nudge, but doesn't flick Folded or skip the train's run" {
  tab = silent_tab("/")
  tab.key_down("f")
  expect tab.is_checked("Folded")
  for _ in 0..3 {
    tab.key_repeat("f")
    expect tab.is_checked("Folded")
  }

  tab.key_up("f")
  tab.key_down("t")
  expect tab.is_visible("Skip ahead")
  for _ in 0..3 {
    tab.key_repeat("t")
    expect tab.is_visible("Skip ahead") and verdict(tab) == []
  }

  tab.key_up("t")

  // The stripes are laid out from the awning's center.
  stripes = css("#stripes-0")
  expect tab.attribute(stripes, "patternTransform") == "translate(13 16) rotate(270)"
  tab.key_down("right")
  for _ in 0..3 { tab.key_repeat("right") }
  tab.key_up("right")
  expect tab.attribute(stripes, "patternTransform") == "translate(17 16) rotate(270)"
}
