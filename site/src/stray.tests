import random
import test_tabs { BoundingBox, BrowserTab, css, wait }
import ./geometry/outline { Vector }
import ./helpers {
  Pointer, at_foot, clear_through, has_skirt_at, listed_faults, pixel_at, solved_first_train,
  verdict,
}

with test_tabs

// The plan, the tool, the selected awning, the choice of list, Folded and what's picked out.
fn settings(tab: BrowserTab) -> (Text?, List<Text>, Text?, Bool, Int) {
  (
    tab.stored(:local, "awnings"),
    tab.texts(css(".segmented [aria-pressed=true]")),
    tab.attribute(css(".swatch[aria-pressed=true]"), "aria-label"),
    tab.is_checked("Folded"),
    tab.count(css(".lit")),
  )
}

// These are fractions of the box's width and height.
fn spot_in(box: BoundingBox, across: F64, down: F64) -> Vector {
  Vector { x: box.x + box.width * across, y: box.y + box.height * down }
}

fn tap_at(tab: BrowserTab, pointer: Pointer, pixel: Vector) {
  pointer.press(tab, pixel)
  pointer.lift(tab)
}

// Returns where the button was.
fn send_and_scroll(tab: BrowserTab, pointer: Pointer) -> BoundingBox {
  place = tab.bounding_box(css(".send"))
  tap_at(tab, pointer, spot_in(place, 0.5, 0.5))
  expect tab.is_visible("Skip ahead") and tab.bounding_box(css(".send")).y != place.y
  place
}

test "a tap where Send the train was does nothing for a second, and Nudge down then works" {
  set_time_limit(120s)
  tab = at_foot(solved_first_train(390, 844, true))
  before = settings(tab)
  place = send_and_scroll(tab, :finger)
  nudge = tab.bounding_box("Nudge down")
  expect nudge.overlaps(place)
  wait(500ms)
  for across in 0..12 {
    for down in [0.03, 0.5, 0.97] {
      tap_at(tab, :finger, spot_in(place, 0.005 + 0.09 * F64(across), down))
      expect settings(tab) == before and tab.is_visible("Skip ahead")
    }
  }

  wait(1500ms)
  tap_at(tab, :finger, spot_in(nudge, 0.5, 0.5))
  expect listed_faults(tab) == ["The green kite is in the train's way."]
  expect tab.count(css(".train")) == 0
}

test "Skip ahead and T work at once, though the page has scrolled" {
  set_time_limit(120s)
  tab = at_foot(solved_first_train(390, 844, true))
  _ = send_and_scroll(tab, :finger)
  wait(500ms)
  if each(true, false) { tab.tap("Skip ahead") } else { tab.press("t") }
  expect verdict(tab) == [clear_through]
}

test "where the page doesn't scroll, a second click on the same place skips ahead" {
  tab = solved_first_train(1366, 768, false)
  place = spot_in(tab.bounding_box(css(".send")), 0.5, 0.5)
  tap_at(tab, :mouse, place)
  wait(700ms)
  tap_at(tab, :mouse, place)
  expect verdict(tab) == [clear_through]
}

fn scrolled_tab(width: Int, height: Int, scroll: F64, pointer: Pointer) -> BrowserTab {
  tab = solved_first_train(width, height, pointer == :finger)
  tab.scroll_by(css("html"), 0.0, -5000.0)
  tab.scroll_by(css("html"), 0.0, scroll)
  tab
}

fn touches(box: BoundingBox, pixel: Vector) -> Bool {
  box.overlaps(BoundingBox { x: pixel.x - 0.5, y: pixel.y - 0.5, width: 1.0, height: 1.0 })
}

// These bring under the button's place some of Skip ahead, each row of the toolbar, the board's
// awnings, Start over and the choice of list.
test "whatever the page scrolls to where Send the train was, no click or tap there reaches it" {
  set_time_limit(120s)
  (width, height, scroll) = each(
    (390, 600, 170.0),
    (390, 600, 240.0),
    (390, 600, 290.0),
    (390, 600, 450.0),
    (390, 500, 560.0),
    (1280, 430, 0.0),
    (1280, 380, 0.0),
  )
  pointer = each(Pointer.finger, Pointer.mouse)
  tab = scrolled_tab(width, height, scroll, pointer)
  before = settings(tab)
  place = send_and_scroll(tab, pointer)
  skip = tab.bounding_box(css(".send"))
  var rng = random.new(height + scroll.to_int_clamped(0, 999))
  wait(800ms)
  for across in 0..12 {
    pixel = spot_in(place, (F64(across) + rng.float()) / 12.0, rng.float())
    if touches(skip, pixel) { continue }
    pointer.slip(tab, pixel, 2.0, 0.0)
    expect settings(tab) == before and tab.is_visible("Skip ahead")
    expect tab.is_focused("Skip ahead")
  }
}

test "in that second, all else works: Skip ahead in the old place, other places, keys and drags" {
  set_time_limit(120s)
  pointer = each(Pointer.finger, Pointer.mouse)
  (deed, scroll) = each(("skip", 170.0), ("elsewhere", 290.0), ("key", 290.0), ("drag", 440.0))
  tab = scrolled_tab(390, 600, scroll, pointer)
  place = send_and_scroll(tab, pointer)
  wait(600ms)
  match deed {
    "skip" => {
      expect touches(tab.bounding_box(css(".send")), spot_in(place, 0.2, 0.9))
      tap_at(tab, pointer, spot_in(place, 0.2, 0.9))
      expect verdict(tab) == [clear_through]
    }
    "elsewhere" => {
      tap_at(tab, pointer, spot_in(place, 0.5, 0.5))
      tap_at(tab, pointer, pixel_at(tab, 13.0, 12.0))
      expect settings(tab).2 == "Select the red fan"
    }
    "key" => {
      tap_at(tab, pointer, spot_in(place, 0.5, 0.5))
      tab.press_in("Nudge down", "enter")
      expect listed_faults(tab) == ["The green kite is in the train's way."]
    }
    else => {
      skirt = Vector { ..spot_in(place, 0.5, 0.5), x: pixel_at(tab, 32.0, 0.0).x }
      pointer.slip(tab, skirt, 10.0, 0.0)
      expect has_skirt_at(tab, 40, 31) and tab.count(css(".train")) == 0
    }
  }
}

test "a stray press that's held takes hold of nothing until it's a drag, even past an Escape" {
  set_time_limit(120s)
  tab = scrolled_tab(390, 600, 440.0, :mouse)
  before = settings(tab)
  place = send_and_scroll(tab, :mouse)
  skirt = Vector { ..spot_in(place, 0.5, 0.5), x: pixel_at(tab, 32.0, 0.0).x }
  wait(600ms)
  Pointer.mouse.press(tab, skirt)
  tab.press("escape")
  Pointer.mouse.move(tab, Vector { ..skirt, x: skirt.x + 7.0 })
  expect settings(tab) == before
  Pointer.mouse.move(tab, Vector { ..skirt, x: skirt.x + 10.0 })
  Pointer.mouse.lift(tab)
  expect has_skirt_at(tab, 40, 31) and settings(tab).2 == "Select the blue skirt"
}

test "the place works again after a second, and at once if a key sent the train" {
  set_time_limit(120s)
  tab = at_foot(solved_first_train(390, 844, true))
  place = tab.bounding_box(css(".send"))
  match each("tap", "enter", "t") {
    "tap" => {
      _ = send_and_scroll(tab, :finger)
      wait(1050ms)
    }
    key => tab.press_in("Send the train", key)
  }

  nudge = spot_in(tab.bounding_box("Nudge down"), 0.5, 0.5)
  expect touches(place, nudge)
  tap_at(tab, :finger, nudge)
  expect listed_faults(tab) == ["The green kite is in the train's way."]
}
