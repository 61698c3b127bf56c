import random
import test_tabs { BrowserTab, css, open_tab }
import ./geometry/outline { Vector }
import ./helpers {
  Pointer, at_foot, awning_headings, has_skirt_at, listed_faults, pixel_at, press_all, tab_on,
  with_list,
}

with test_tabs

test "at the foot of the page, a dragged awning stays under a pointer that wobbles" {
  set_time_limit(120s)
  (width, height) = each((820, 1200), (430, 990))
  (pointer, wobbles) = (each(Pointer.mouse, Pointer.finger), each(1..=3))
  tab = at_foot(with_list("By awning", tab_on("/", width, height, pointer == :finger)))
  board = tab.bounding_box(css("#board"))
  goal = pixel_at(tab, 38.0, 31.0)
  pointer.press(tab, pixel_at(tab, 34.0, 38.0))
  for wobble in 0..=wobbles {
    pointer.move(tab, Vector { ..goal, x: goal.x + F64(wobble % 2) })
    expect tab.bounding_box(css("#board")) == board
    expect has_skirt_at(tab, 38, 31) and awning_headings(tab)[1] == "Blue skirt 2"
  }

  pointer.lift(tab)
  expect tab.bounding_box(css("#board")) == board
  expect has_skirt_at(tab, 38, 31) and awning_headings(tab)[1] == "Blue skirt 2"
}

fn click_and_expect_still(tab: BrowserTab, button: Str, times: Int) {
  board = tab.bounding_box(css("#board"))
  for _ in 0..times {
    tab.click(button)
    expect tab.bounding_box(css("#board")) == board
  }
}

test "at the foot of the page, nudges, Undo and hints leave the board where it is" {
  set_time_limit(120s)
  (width, height) = each((820, 1200), (430, 990))
  tab = at_foot(with_list("By awning", tab_on("/", width, height, each(true, false))))
  click_and_expect_still(tab, "Select the blue skirt", 1)
  click_and_expect_still(tab, "Nudge right", 4)
  click_and_expect_still(tab, "Nudge up", 7)
  expect awning_headings(tab) == ["Red fan ✓", "Blue skirt 2", "Green kite 5"]
  click_and_expect_still(tab, "Undo", 11)
  click_and_expect_still(tab, "Hint", 4)
  expect listed_faults(tab) == []
}

// A real click or a key would first scroll the button into sight.
fn press_unseen(tab: BrowserTab, button: Str) {
  if tab.is_enabled(button) { tab.fire_event(button, "click") }
}

// Three of these have the list under the board, two have it beside, and two are sideways phones.
const windows = [
  (390, 844), (820, 1200), (880, 490), (920, 500), (1280, 430), (667, 375), (568, 320),
]

test "no change to the plan moves a board that's in sight, however little of it is" {
  set_time_limit(120s)
  seed = each(0..28)
  var rng = random.new(seed)
  (width, height) = windows[seed % windows.size]
  address = ["/", "/?market=packed-9999", "/?market=quiet-1"][seed % 3]
  (tab, other) = (tab_on(address, width, height, seed % 2 == 0), open_tab(address))
  press_unseen(tab, if seed < 14 { "By awning" } else { "By problem" })

  // The page goes down to its foot, or until only a strip of the board is left.
  unscrolled = tab.bounding_box(css("#board"))
  tab.scroll_by(css("#board"), 0.0, unscrolled.y + unscrolled.height - [10.0, 150.0][rng.below(2)])
  board = tab.bounding_box(css("#board"))
  expect board.y + board.height > 0.0

  // Hints take the list from its longest to its shortest.
  for _ in 0..12 {
    press_unseen(if seed % 4 == 3 { other } else { tab }, "Hint")
    expect tab.bounding_box(css("#board")) == board
  }

  expect listed_faults(tab) == []
  for _ in 0..8 {
    match rng.below(4) {
      0 => press_unseen(tab, ["Start over", "Hint", "Undo", "Redo"][rng.below(4)])
      1 => press_all(tab, ["n up", "down", "h e", "a r"][rng.below(4)])
      else => drag_at_random(tab, edit rng)
    }

    expect tab.bounding_box(css("#board")) == board
  }
}

fn drag_at_random(tab: BrowserTab, edit rng: random.Rng) {
  board = tab.bounding_box(css("#board"))
  (top, bottom) = (max(board.y, 0.0) + 1.0, board.y + board.height - 1.0)
  pointer = Pointer.all[rng.below(2)]
  for step in 0..3 {
    x = pixel_at(tab, 2.0 + 68.0 * rng.float(), 0.0).x
    pixel = Vector { x, y: top + (bottom - top) * rng.float() }
    if step == 0 { pointer.press(tab, pixel) } else { pointer.move(tab, pixel) }
    expect tab.bounding_box(css("#board")) == board
  }

  pointer.lift(tab)
}

// How far above the bottom of the window the page ends, once it's scrolled as far as it will go.
fn room_at_foot(tab: BrowserTab, height: F64) -> F64 {
  tab.scroll_by(css(".toolbar"), 0.0, 5000.0)
  page = tab.bounding_box(css(".page"))
  height - page.y - page.height
}

test "the room at the foot goes when the page is scrolled up, or the phone is turned" {
  set_time_limit(120s)
  tab = at_foot(with_list("By awning", tab_on("/", 390, 844, true)))
  for _ in 0..4 { press_unseen(tab, "Hint") }
  expect room_at_foot(tab, 844.0) > 30.0
  if each(true, false) {
    tab.scroll_by(css(".toolbar"), 0.0, -100.0)
    expect room_at_foot(tab, 844.0).is_near(0.0, 1.0)
  } else {
    tab.resize(844, 390)
    expect room_at_foot(tab, 390.0) == 0.0
  }
}
