// The layouts that site/layouts.css names: the desktop, the sideways phone and the upright one.
import test_tabs { BrowserTab, css, open_tab, wait }
import ./helpers {
  corners, expect_all_in_sight, expect_apart_within, is_within, packed_on, press_all,
  solve_by_hints, tab_on, window_of,
}

with test_tabs

fn rush_hour_on(width: Int, height: Int, has_touch: Bool) -> BrowserTab {
  tab = tab_on("/", width, height, has_touch)
  tab.click("Rush Hour")
  tab
}

test "upright phones and desktops have the toolbar under the board, and the title in sight" {
  (width, height, board_width) = each((390, 844, 370.8), (1280, 800, 900.0), (1280, 430, 612.0))
  tab = rush_hour_on(width, height, false)
  (board, toolbar) = (tab.bounding_box(css("#board")), tab.bounding_box(css(".toolbar")))
  expect board.width.is_near(board_width, 0.1) and toolbar.y > board.y + board.height
  expect tab.bounding_box(css("h1")).width > 100.0
}

test "a phone held sideways shows the whole board, the toolbar and Send the train" {
  (width, height) = each((844, 390), (667, 375), (932, 430))
  expect_all_in_sight(rush_hour_on(width, height, each(true, false)), window_of(width, height))
}

test "at every sideways size it all stays in sight and apart, whatever the page has to say" {
  set_time_limit(120s)
  tab = rush_hour_on(667, 375, each(true, false))

  // A clear has the largest verdict.
  for is_cleared in [false, true] {
    if is_cleared {
      solve_by_hints(tab)
      press_all(tab, "h t t")
      wait(1s)
    }

    for width in [667, 736, 812, 896, 897, 932] {
      for height in [375, 402, 430] {
        tab.resize(width, height)
        window = window_of(width, height)
        expect_all_in_sight(tab, window)
        expect is_within(tab.bounding_box(css(".page")), window)
        expect not tab.overflows_horizontally(css("html"))
        boxes = tab.bounding_boxes(
          css(
            "header button, #board, .toolbar, .guidance, .dispatch button, .findings-pane, .notice"
          )
        )
        expect_apart_within(boxes, window)
      }
    }
  }
}

test "with a browser's bars taking some of a sideways screen, every button is still in sight" {
  (width, height) = each((568, 320), (750, 292))
  tab = if each(true, false) {
    rush_hour_on(width, height, true)
  } else {
    packed_on(width, height, true)
  }

  boxes = tab.bounding_boxes(css("header button, #board, .toolbar, .dispatch button"))
  expect boxes.all(box => is_within(box, window_of(width, height)))
}

// Swipes up on a pane, and returns whether that brings the whole of its last line into sight.
fn swipes_to(tab: BrowserTab, pane: Str, line: Str) -> Bool {
  box = tab.bounding_box(css(pane))
  for _ in 0..6 {
    tab.finger_down(css(pane), 20.0, box.height - 5.0)
    tab.finger_move(css(pane), 20.0, -150.0)
    tab.finger_up()
  }

  last = tab.bounding_box(line)
  box.y < last.y + last.height <= box.y + box.height + 1.0
}

test "sideways, the list and the tip scroll by themselves, and the other buttons work" {
  set_time_limit(120s)
  (width, height) = each((667, 375), (844, 390), (932, 430))
  tab = rush_hour_on(width, height, true)
  expect swipes_to(tab, ".findings-pane", "The teal boot needs a hinge across it.")
  tab.tap("The teal boot needs a hinge across it.")
  expect tab.count(css(".lit")) == 1
  tab.tap("Hint")
  tab.tap("Start over")
  expect tab.is_enabled("Undo") and tab.is_disabled("Start over")
  expect_all_in_sight(tab, window_of(width, height))

  // First Train has the longest tip.
  tab.tap("First Train")
  expect swipes_to(tab, ".briefing", css(".briefing p"))
  tab.finger_down(css("#board"), 60.0, 6.0)
  tab.finger_move(css("#board"), 59.0, 12.0)
  tab.finger_up()
  expect corners(tab, ".tint-green .fixed .cloth") == ["51 12", "59 26", "59 6", "67 12"]
}

test "sideways, a numbered market shows all nine stops and every control, and can be chosen" {
  set_time_limit(120s)
  (width, height) = each((667, 375), (844, 390))
  (tab, window) = (packed_on(width, height, each(true, false)), window_of(width, height))
  expect_all_in_sight(tab, window)
  expect tab.count(css(".station")) == 9
  parts = "header button, #board, .toolbar, .guidance, .dispatch button, .findings-pane"
  expect_apart_within(tab.bounding_boxes(css(parts)), window)

  tab.click("Branch line")
  tab.type("Number", "0")
  tab.click("Open market")
  expect_apart_within(tab.bounding_boxes(css("dialog :is(label, button, p)")), window)
}

test "the page fits a phone" {
  tab = open_tab("/")
  tab.resize(360, 740)
  tab.click("Rush Hour")
  expect not tab.overflows_horizontally(css("html"))
}

test "upright, all nine stops fit the width, and so does the Branch line" {
  set_time_limit(120s)
  (width, height) = each((390, 844), (320, 640))
  tab = packed_on(width, height, true)
  stops = tab.bounding_boxes(css(".station"))
  expect stops.size == 9 and not tab.overflows_horizontally(css("html"))
  expect_apart_within(stops, window_of(width, height))
  tab.tap("Branch line")
  expect_apart_within(
    tab.bounding_boxes(css("dialog :is(label, button)")),
    window_of(width, height),
  )
}

test "upright, the verdict is in sight and clear of the board, and moves nothing" {
  set_time_limit(120s)
  (width, height) = each((390, 844), (360, 740), (768, 1024))
  tab = packed_on(width, height, true)
  for is_cleared in [false, true] {
    if is_cleared { solve_by_hints(tab) }
    tab.scroll_by(css("html"), 0.0, -2000.0)
    before = tab.bounding_boxes(css("#board, .toolbar, .send"))
    press_all(tab, "t t")
    expect tab.bounding_boxes(css("#board, .toolbar, .send")) == before
    expect tab.is_visible("Next market") == is_cleared
    boxes = tab.bounding_boxes(css("header button, h2, .notice, #board, .toolbar"))
    expect tab.count(css(".notice")) == 1
    expect_apart_within(boxes, window_of(width, height))
  }

  expect tab.texts(css(".guidance")) == ["Click or tap the board to adjust your plan."]
  tab.tap(css("#board"))
  expect tab.texts(css(".guidance"))[0]
    .ends_with("or its hinge. The dashed outline is where its flap will land.")
}

test "upright, sending the train from further down the page brings the verdict into sight" {
  tab = packed_on(375, 560, true)
  tab.scroll_by(css("html"), 0.0, 400.0)
  expect tab.bounding_box(css("#board")).y < 0.0
  press_all(tab, "t t")
  expect_apart_within(
    [css(".notice"), css("#board")].map(it => tab.bounding_box(it)),
    window_of(375, 560),
  )
}
