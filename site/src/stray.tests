import test_tabs { BoundingBox, BrowserTab, css, wait }
import ./geometry/outline { Vector }
import ./helpers {
  Pointer, clear_through, listed_faults, scroll_to_foot, solved_first_train, verdict,
}

with test_tabs

// The plan, the tool, the selected awning, the choice of list, Folded and what's picked out.
fn settings(tab: BrowserTab) -> (Text?, List<Text>, Text?, Bool, Int) {
  (
    tab.stored(:local, "awnings"),
    tab.texts(css(".segmented [aria-pressed=true]")),
    tab.attribute(css(".swatch[aria-pressed=true]"), "aria-label"),
    tab.is_checked("Folded"),
    tab.count(css(".lit")),
  )
}

// These are fractions of the box's width and height.
fn spot_in(box: BoundingBox, across: F64, down: F64) -> Vector {
  Vector { x: box.x + box.width * across, y: box.y + box.height * down }
}

fn tap_at(tab: BrowserTab, pointer: Pointer, pixel: Vector) {
  pointer.press(tab, pixel)
  pointer.lift(tab)
}

// Returns where the button was.
fn send_and_scroll(tab: BrowserTab, pointer: Pointer) -> BoundingBox {
  place = tab.bounding_box(css(".send"))
  tap_at(tab, pointer, spot_in(place, 0.5, 0.5))
  expect tab.is_visible("Skip ahead") and tab.bounding_box(css(".send")).y != place.y
  place
}

fn phone_at_foot() -> BrowserTab {
  tab = solved_first_train(390, 844, true)
  scroll_to_foot(tab)
  tab
}

test "a tap where Send the train was does nothing for a second, and Nudge down then works" {
  set_time_limit(120s)
  tab = phone_at_foot()
  before = settings(tab)
  place = send_and_scroll(tab, :finger)
  nudge = tab.bounding_box("Nudge down")
  expect nudge.overlaps(place)
  wait(500ms)
  for across in 0..12 {
    for down in [0.03, 0.5, 0.97] {
      tap_at(tab, :finger, spot_in(place, 0.005 + 0.09 * F64(across), down))
      expect settings(tab) == before and tab.is_visible("Skip ahead")
    }
  }

  wait(1500ms)
  tap_at(tab, :finger, spot_in(nudge, 0.5, 0.5))
  expect listed_faults(tab) == ["The green kite is in the train's way."]
  expect tab.count(css(".train")) == 0
}

test "Skip ahead and T work at once, though the page has scrolled" {
  set_time_limit(120s)
  tab = phone_at_foot()
  _ = send_and_scroll(tab, :finger)
  wait(500ms)
  if each(true, false) { tab.tap("Skip ahead") } else { tab.press("t") }
  expect verdict(tab) == [clear_through]
}

test "where the page doesn't scroll, a second click on the same place skips ahead" {
  tab = solved_first_train(1366, 768, false)
  place = spot_in(tab.bounding_box(css(".send")), 0.5, 0.5)
  tap_at(tab, :mouse, place)
  wait(700ms)
  tap_at(tab, :mouse, place)
  expect verdict(tab) == [clear_through]
}
