import test_tabs { BrowserTab, css }
import ./helpers {
  Pointer, awning_headings, has_skirt_at, listed_faults, pixel_on, scroll_to_foot, tab_on,
}

with test_tabs

fn first_train_at_foot(width: Int, height: Int, has_touch: Bool) -> BrowserTab {
  tab = tab_on("/", width, height, has_touch)
  tab.click("By awning")
  scroll_to_foot(tab)
  expect tab.bounding_box(css(".page")).y < 0.0
  tab
}

test "at the foot of the page, a dragged awning stays under a pointer that wobbles" {
  set_time_limit(120s)
  (width, height) = each((820, 1200), (430, 990))
  (pointer, wobbles) = (each(Pointer.mouse, Pointer.finger), each(1..=3))
  tab = first_train_at_foot(width, height, pointer == :finger)
  board = tab.bounding_box(css("#board"))
  pointer.press(tab, 34.0, 38.0)
  for wobble in 0..=wobbles {
    pointer.move(tab, 38.0 + F64(wobble % 2) * pixel_on(tab), 31.0)
    expect tab.bounding_box(css("#board")) == board
    expect has_skirt_at(tab, 38, 31) and awning_headings(tab)[1] == "Blue skirt 2"
  }

  pointer.lift(tab)
  expect tab.bounding_box(css("#board")) == board
  expect has_skirt_at(tab, 38, 31) and awning_headings(tab)[1] == "Blue skirt 2"
}

fn click_and_expect_still(tab: BrowserTab, button: Str, times: Int) {
  board = tab.bounding_box(css("#board"))
  for _ in 0..times {
    tab.click(button)
    expect tab.bounding_box(css("#board")) == board
  }
}

test "at the foot of the page, nudges, Undo and hints leave the board where it is" {
  set_time_limit(120s)
  (width, height) = each((820, 1200), (430, 990))
  tab = first_train_at_foot(width, height, each(true, false))
  click_and_expect_still(tab, "Select the blue skirt", 1)
  click_and_expect_still(tab, "Nudge right", 4)
  click_and_expect_still(tab, "Nudge up", 7)
  expect awning_headings(tab) == ["Red fan ✓", "Blue skirt 2", "Green kite 5"]
  click_and_expect_still(tab, "Undo", 11)
  click_and_expect_still(tab, "Hint", 4)
  expect listed_faults(tab) == []
}
