import random
import test_tabs { BrowserTab, css, open_tab, wait }
import ./geometry/outline { Vector }
import ./helpers {
  Pointer, clear_through, corners, drag, has_hinge, has_skirt_at, hold, kite, kite_at_start,
  listed_faults, pixel_at, press_all, shows, solved_first_train, verdict,
}

with test_tabs

test "a second finger doesn't take over a drag" {
  tab = open_tab("/")
  tab.finger_down(css("#board"), 60.0, 6.0)
  tab.finger_down(css("#board"), 30.0, 40.0, finger: 2)
  tab.finger_move(css("#board"), 10.0, 40.0, finger: 2)
  tab.finger_up(finger: 2)
  tab.finger_move(css("#board"), 59.0, 12.0)
  tab.finger_up()
  expect corners(tab, kite) == ["51 12", "59 26", "59 6", "67 12"]
  expect corners(tab, ".tint-blue .fixed .cloth") == ["27 29", "27 47", "41 33", "41 43"]
}

test "Escape calls off a drag, even though the button is still down" {
  tab = open_tab("/")
  hold(tab, (60.0, 6.0), (50.0, 6.0))
  tab.press("escape")
  tab.point_at(css("#board"), 40.0, 12.0)
  tab.pointer_up()
  expect corners(tab, kite) == kite_at_start and tab.is_disabled("Undo")
}

test "once a key has called a drag off, a second finger can begin its own" {
  tab = open_tab("/")
  tab.finger_down(css("#board"), 30.0, 40.0)
  tab.press(each("escape", "ctrl+z"))
  tab.finger_down(css("#board"), 60.0, 6.0, finger: 2)
  tab.finger_move(css("#board"), 10.0, 40.0)
  tab.finger_up()
  tab.finger_move(css("#board"), 59.0, 12.0, finger: 2)
  tab.finger_up(finger: 2)
  expect corners(tab, kite) == ["51 12", "59 26", "59 6", "67 12"] and has_skirt_at(tab, 34, 38)
}

test "a drag that's interrupted puts the awning back" {
  tab = open_tab("/")
  tab.finger_down(css("#board"), 60.0, 6.0)
  tab.finger_move(css("#board"), 50.0, 12.0)
  expect corners(tab, kite) != kite_at_start
  tab.cancel_touch()
  expect corners(tab, kite) == kite_at_start
}

test "sending the train in the middle of a drag sets the awning down first" {
  tab = open_tab("/")
  hold(tab, (60.0, 6.0), (59.0, 12.0))
  tab.press("t")
  tab.point_at(css("#board"), 40.0, 12.0)
  tab.pointer_up()
  expect corners(tab, kite) == ["51 12", "59 26", "59 6", "67 12"] and tab.is_visible("Skip ahead")
}

test "in the folded view, a flap isn't picked up where it would be when open" {
  tab = open_tab("/")
  tab.click("Folded")
  drag(tab, (15.0, 24.0), (17.0, 24.0))
  expect tab.is_disabled("Undo")
  tab.click("Folded")
  drag(tab, (15.0, 24.0), (17.0, 24.0))
  expect not tab.is_disabled("Undo")
}

// With its hinge along y = 12, the red fan's flap lands beyond its own cloth.
const raise_hinge = "h up up up up up up a"

test "a flap that's folded for a stopped train is picked up where it lies" {
  tab = open_tab("/")
  press_all(tab, "{raise_hinge} t t")
  expect tab.count(css(".folded.tint-red")) == 1
  drag(tab, (8.0, 7.0), (12.0, 7.0))
  expect corners(tab, ".tint-red .fixed .cloth") == ["11.5 12", "19 6", "24 11", "24 12"]
}

// Whether a place is inside a convex path that's on the page, whichever way round it's drawn.
fn is_inside(tab: BrowserTab, selector: Str, x: F64, y: F64) -> Bool {
  path = tab.attribute(css(selector), "d") else panic("nothing is drawn there")
  points = path[1..path.size - 1].split('L').list().map(corner => {
    numbers = corner.split(' ').list().filter_map(number => number.to_float())
    (numbers[0], numbers[1])
  })

  turns = List.filled_by(points.size, i => {
    (from, to) = (points[i], points[(i + 1) % points.size])
    (to.0 - from.0) * (y - from.1) - (to.1 - from.1) * (x - from.0)
  })

  turns.all(turn => turn >= 0.0) or turns.all(turn => turn <= 0.0)
}

test "a press picks up an awning just where its cloth is drawn, whatever has folded it" {
  set_time_limit(120s)
  (keys, time, is_folded) = each(
    ("a", 0s, false),
    ("f", 0s, true),
    ("t", 0s, false),
    ("t", 2s, true),
    ("t t", 0s, true),
    ("n n up n t t", 0s, false),
  )
  tab = open_tab("/")
  tab.set_frame_rate(10)
  press_all(tab, "{raise_hinge} {keys}")
  wait(time)
  expect (tab.count(css(".folded.tint-red")) == 1) == is_folded

  flap = if is_folded { ".tint-red .landing .area" } else { ".tint-red .flap .cloth" }
  for x in [7.3, 16.3] {
    for y in [8.2, 23.2] {
      if tab.count(css(".selected.tint-red")) == 1 { tab.press("n") }
      is_on_cloth = is_inside(tab, ".tint-red .fixed .cloth", x, y) or is_inside(tab, flap, x, y)
      drag(tab, (x, y), (x, y))
      expect (tab.count(css(".selected.tint-red")) == 1) == is_on_cloth
    }
  }
}

test "after a clear, a press that slips brings the handles back, and only a second one drags" {
  set_time_limit(120s)
  (width, height, slip) = each((390, 844, 3.0), (820, 1180, 6.0), (1366, 768, 7.0))
  pointer = each(Pointer.mouse, Pointer.finger)
  tab = solved_first_train(width, height, pointer == :finger)
  press_all(tab, "t t")
  pointer.slip(tab, pixel_at(tab, 38.0, 35.0), slip, 0.0)
  expect has_skirt_at(tab, 38, 31) and tab.is_visible(css(".handles"))
  expect verdict(tab) == [clear_through] and tab.is_visible("Next market")

  pointer.slip(tab, pixel_at(tab, 38.0, 35.0), slip, 0.0)
  expect has_skirt_at(tab, 39, 31) and listed_faults(tab) == ["guavas"]

  // The steps to undo are that drag, and then the last hint.
  press_all(tab, "ctrl+z ctrl+z")
  expect listed_faults(tab).has("The green kite needs a hinge across it.")
}

test "after a clear, a tap that wobbles only brings the handles back, anywhere on a phone's board" {
  set_time_limit(120s)
  tab = solved_first_train(selecting: "red fan")
  tab.resize(390, 844)

  // These are on the red fan, on its hidden knob and slider, on the kite and on bare ground.
  for (x, y) in [(13.0, 12.0), (19.0, 18.0), (12.0, 18.0), (60.0, 15.0), (30.0, 5.0)] {
    press_all(tab, "t t")
    expect not shows(tab, ".handles")
    saved = tab.stored(:local, "awnings")
    tab.finger_down(css("#board"), x, y)
    tab.finger_move(css("#board"), x + 0.7, y - 0.7)
    tab.finger_up()
    expect shows(tab, ".handles") and verdict(tab) == [clear_through]
    expect tab.stored(:local, "awnings") == saved
  }
}

test "a finger can still drag an awning straight after a clear" {
  tab = solved_first_train(selecting: "red fan")
  tab.resize(390, 844)
  press_all(tab, "t t")
  tab.finger_down(css("#board"), 19.0, 17.0)
  tab.finger_move(css("#board"), 19.0, 15.0)
  tab.finger_up()
  expect has_hinge(tab, "12 16", "0)") and listed_faults(tab) == ["bananas"]
}

test "while the train runs, a press that slips changes nothing, and a drag calls it off" {
  set_time_limit(120s)
  (width, height) = each((390, 844), (667, 375))
  pointer = each(Pointer.finger, Pointer.mouse)
  tab = solved_first_train(width, height, pointer == :finger)
  saved = tab.stored(:local, "awnings")
  tab.press("t")
  pointer.slip(tab, pixel_at(tab, 38.0, 35.0), 3.0, 0.0)
  expect tab.stored(:local, "awnings") == saved and tab.is_visible("Skip ahead")
  wait(10s)
  expect verdict(tab) == [clear_through]

  tab.press("t")
  pointer.press(tab, pixel_at(tab, 38.0, 35.0))
  pointer.move(tab, pixel_at(tab, 40.0, 35.0))
  pointer.lift(tab)
  expect has_skirt_at(tab, 40, 31) and listed_faults(tab) == ["guavas"]
  expect tab.count(css(".train")) == 0 and verdict(tab) == []
}

// A whole pixel, from which a distance can be exact.
fn rounded(pixel: Vector) -> Vector { Vector { x: pixel.x.round(), y: pixel.y.round() } }

// The keys come before the press and in the middle of it, so a run may end with the pointer down.
test "in a run or after a clear, no press that stays within 8 pixels changes the plan" {
  set_time_limit(120s)
  (before, during) = each(("t", "a"), ("t t", "a"), ("t", "t"))
  (pointer, seed) = (each(Pointer.mouse, Pointer.finger), each(0..3))
  (width, height) = [(390, 844), (667, 375), (1366, 768)][seed]
  tab = solved_first_train(width, height, pointer == :finger)

  // The first clear is saved beside the plan.
  press_all(tab, "t t")
  saved = tab.stored(:local, "awnings")
  var rng = random.new(seed)

  // These are on each awning, on the kite's hidden slider and knob, and on bare ground.
  for (x, y) in [
    (13.0, 12.0), (38.0, 35.0), (59.0, 19.0), (66.0, 19.0), (60.0, 12.0), (30.0, 5.0),
  ] {
    press_all(tab, "{["a", "a", "h"][rng.below(3)]} {before}")
    start = rounded(pixel_at(tab, x, y))
    pointer.press(tab, start)
    for _ in 0..2 {
      way = outline.direction(rng.below(24))
      pointer.move(tab, start.plus(way.times(15.8 * rng.float() - 7.9)))
    }

    if during == "t" { tab.press("t") }
    (dx, dy) = [(8.0, 0.0), (-8.0, 0.0), (0.0, 8.0), (0.0, -8.0)][rng.below(4)]
    pointer.move(tab, start.plus(Vector { x: dx, y: dy }))
    pointer.lift(tab)
    if tab.is_visible("Skip ahead") { tab.press("t") }
    expect tab.stored(:local, "awnings") == saved and verdict(tab) == [clear_through]
  }
}

test "a press that stays put is no drag, though the page is scrolled under it after a clear" {
  tab = solved_first_train(390, 844, false)
  press_all(tab, "t t")
  start = pixel_at(tab, 38.0, 35.0)
  Pointer.mouse.press(tab, start)
  tab.press("pagedown")
  wait(1s)
  expect pixel_at(tab, 38.0, 35.0).y < start.y - 20.0
  Pointer.mouse.move(tab, start.plus(Vector { x: 1.0, y: 0.0 }))
  Pointer.mouse.lift(tab)
  expect has_skirt_at(tab, 38, 31) and verdict(tab) == [clear_through]
}

// A step is 5.15 pixels. The red fan's nudge to the left puts a basket in the sun, and the green
// kite's nudge down puts it in the train's way.
test "a press is a drag from where it began, past 8 pixels on show and at once otherwise" {
  set_time_limit(120s)
  (keys, has_allowance) = each(
    ("t", true),
    ("t t", true),
    ("a", false),
    ("n left t t", false),
    ("down t t", false),
    ("t t left right", false),
  )
  pointer = each(Pointer.mouse, Pointer.finger)
  tab = solved_first_train(390, 844, pointer == :finger)
  press_all(tab, keys)
  start = pixel_at(tab, 38.0, 35.0)
  pointer.press(tab, start)

  // Once it's a drag it stays one, even back near its start.
  for (pixels, x) in [(3.0, if has_allowance { 38 } else { 39 }), (9.0, 40), (3.0, 39)] {
    pointer.move(tab, start.plus(Vector { x: pixels, y: 0.0 }))
    expect has_skirt_at(tab, x, 31)
  }

  pointer.lift(tab)
  expect has_skirt_at(tab, 39, 31) and tab.count(css(".train, .notice")) == 0
}
