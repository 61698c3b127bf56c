import test_tabs { BoundingBox, BrowserTab, css, open_tab, wait }
import ./helpers {
  awning_headings, corners, drag, is_within, packed_on, press_all, solve_by_hints, tab_on,
}

with test_tabs

test "the first market's faults are listed, and marked on the board" {
  tab = open_tab("/")
  expect tab.is_visible("These are in the sun:")
  expect tab.texts(css(".topic-shade li"))
    == ["coconuts", "beans", "guavas", "chilies", "limes", "cabbages"]
  expect tab.texts(css(".topic-clearance li")) == ["The green kite is in the train's way."]
  expect tab.texts(css(".topic-rigging li"))
    == ["The blue skirt needs a hinge across it.", "The green kite needs a hinge across it."]
  expect tab.texts(css(".tally")) == ["6", "1", "2"]
  expect tab.count(css(".sun")) == 6

  // The kite's tail, at (60, 20), pokes one step over the track's edge.
  expect corners(tab, ".collision") == ["59.429 19", "60 20", "60.571 19"]
}

test "pointing at a fault in the list picks it out on the board" {
  tab = open_tab("/")
  tab.hover(css("li", text: "The green kite is in the train's way."))
  expect tab.count(css(".lit .collision")) == 1 and tab.count(css(".dimmed")) == 8
  tab.hover(css("h1"))
  expect tab.count(css(".lit, .dimmed")) == 0
}

test "a flap that lands on a lamppost or on a neighbor is named with what it hits" {
  tab = open_tab("/")
  tab.click("Rush Hour")
  solve_by_hints(tab)

  // The green sail's flap then reaches over lamppost F, as far as the purple swallow's.
  tab.click("Select the green sail")
  press_all(tab, "right right right")
  expect tab.texts(css(".topic-clearance li")) == [
    "The green sail hits lamppost F.",
    "The green sail and the purple swallow fold into each other.",
  ]
  expect tab.count(css(".collision")) == 2
}

test "a fault that's put right while it's pointed at doesn't leave the others dimmed" {
  tab = open_tab("/")
  tab.hover(css("li", text: "The green kite is in the train's way."))
  press_all(tab, "n n up")
  expect tab.count(css(".dimmed")) == 0
}

test "a fault that comes back after the pointer has left isn't picked out" {
  tab = open_tab("/")
  tab.hover(css("li", text: "The green kite is in the train's way."))
  press_all(tab, "n n up")
  tab.hover(css("h1"))
  tab.press("down")
  expect tab.count(css(".collision")) == 1 and tab.count(css(".lit, .dimmed")) == 0
}

test "the page fits a phone" {
  tab = open_tab("/")
  tab.resize(360, 740)
  tab.click("Rush Hour")
  expect not tab.overflows_horizontally(css("html"))
}

fn rush_hour_on(width: Int, height: Int, has_touch: Bool) -> BrowserTab {
  tab = tab_on("/", width, height, has_touch)
  tab.click("Rush Hour")
  tab
}

fn window_of(width: Int, height: Int) -> BoundingBox {
  BoundingBox { x: 0.0, y: 0.0, width: F64(width), height: F64(height) }
}

fn expect_all_in_sight(tab: BrowserTab, window: BoundingBox) {
  board = tab.bounding_box(css("#board"))
  expect board.height >= 240.0 and board.width.is_near(1.5 * board.height, 0.1)

  // There are six awnings, two tools, six to turn and nudge, Undo, Redo, Folded and Send the train.
  controls = tab.bounding_boxes(css(".toolbar :is(button, label), .send"))
  expect controls.size == 18
  expect_apart_within(controls + [board], window)
}

test "a phone held sideways shows the whole board, the toolbar and Send the train" {
  (width, height) = each((844, 390), (667, 375), (932, 430))
  expect_all_in_sight(rush_hour_on(width, height, each(true, false)), window_of(width, height))
}

test "at every sideways size it all stays in sight and apart, whatever the page has to say" {
  set_time_limit(120s)
  tab = rush_hour_on(667, 375, each(true, false))

  // A clear has the largest verdict.
  for is_cleared in [false, true] {
    if is_cleared {
      solve_by_hints(tab)
      press_all(tab, "h t t")
      wait(1s)
    }

    for width in [667, 736, 812, 896, 897, 932] {
      for height in [375, 402, 430] {
        tab.resize(width, height)
        window = window_of(width, height)
        expect_all_in_sight(tab, window)
        expect is_within(tab.bounding_box(css(".page")), window)
        expect not tab.overflows_horizontally(css("html"))
        boxes = tab.bounding_boxes(
          css(
            "header button, #board, .toolbar, .guidance, .dispatch button, .findings-pane, .notice"
          )
        )
        expect_apart_within(boxes, window)
      }
    }
  }
}

test "with a browser's bars taking some of a sideways screen, every button is still in sight" {
  (width, height) = each((568, 320), (750, 292))
  tab = if each(true, false) {
    rush_hour_on(width, height, true)
  } else {
    packed_on(width, height, true)
  }

  boxes = tab.bounding_boxes(css("header button, #board, .toolbar, .dispatch button"))
  expect boxes.all(box => is_within(box, window_of(width, height)))
}

// Swipes up on a pane, and returns whether that brings the whole of its last line into sight.
fn swipes_to(tab: BrowserTab, pane: Str, line: Str) -> Bool {
  box = tab.bounding_box(css(pane))
  for _ in 0..6 {
    tab.finger_down(css(pane), 20.0, box.height - 5.0)
    tab.finger_move(css(pane), 20.0, -150.0)
    tab.finger_up()
  }

  last = tab.bounding_box(line)
  box.y < last.y + last.height <= box.y + box.height + 1.0
}

test "sideways, the list and the tip scroll by themselves, and the other buttons work" {
  set_time_limit(120s)
  (width, height) = each((667, 375), (844, 390), (932, 430))
  tab = rush_hour_on(width, height, true)
  expect swipes_to(tab, ".findings-pane", "The teal boot needs a hinge across it.")
  tab.tap("The teal boot needs a hinge across it.")
  expect tab.count(css(".lit")) == 1
  tab.tap("Hint")
  tab.tap("Start over")
  expect tab.is_enabled("Undo") and tab.is_disabled("Start over")
  expect_all_in_sight(tab, window_of(width, height))

  // First Train has the longest tip.
  tab.tap("First Train")
  expect swipes_to(tab, ".briefing", css(".briefing p"))
  tab.finger_down(css("#board"), 60.0, 6.0)
  tab.finger_move(css("#board"), 59.0, 12.0)
  tab.finger_up()
  expect corners(tab, ".tint-green .fixed .cloth") == ["51 12", "59 26", "59 6", "67 12"]
}

test "upright phones and desktops have the toolbar under the board, and the title in sight" {
  (width, height, board_width) = each((390, 844, 370.8), (1280, 800, 900.0), (1280, 430, 612.0))
  tab = rush_hour_on(width, height, false)
  (board, toolbar) = (tab.bounding_box(css("#board")), tab.bounding_box(css(".toolbar")))
  expect board.width.is_near(board_width, 0.1) and toolbar.y > board.y + board.height
  expect tab.bounding_box(css("h1")).width > 100.0
}

fn expect_apart_within(boxes: [BoundingBox], window: BoundingBox) {
  for i, box in boxes {
    expect is_within(box, window) and not boxes[..i].any(other => other.overlaps(box))
  }
}

test "sideways, a numbered market shows all nine stops and every control, and can be chosen" {
  set_time_limit(120s)
  (width, height) = each((667, 375), (844, 390))
  (tab, window) = (packed_on(width, height, each(true, false)), window_of(width, height))
  expect_all_in_sight(tab, window)
  expect tab.count(css(".station")) == 9
  parts = "header button, #board, .toolbar, .guidance, .dispatch button, .findings-pane"
  expect_apart_within(tab.bounding_boxes(css(parts)), window)

  tab.click("Branch line")
  tab.type("Number", "0")
  tab.click("Open market")
  expect_apart_within(tab.bounding_boxes(css("dialog :is(label, button, p)")), window)
}

test "upright, all nine stops fit the width, and so does the Branch line" {
  set_time_limit(120s)
  (width, height) = each((390, 844), (320, 640))
  tab = packed_on(width, height, true)
  stops = tab.bounding_boxes(css(".station"))
  expect stops.size == 9 and not tab.overflows_horizontally(css("html"))
  expect_apart_within(stops, window_of(width, height))
  tab.tap("Branch line")
  expect_apart_within(
    tab.bounding_boxes(css("dialog :is(label, button)")),
    window_of(width, height),
  )
}

test "upright, the verdict is in sight and clear of the board, and moves nothing" {
  set_time_limit(120s)
  (width, height) = each((390, 844), (360, 740), (768, 1024))
  tab = packed_on(width, height, true)
  for is_cleared in [false, true] {
    if is_cleared { solve_by_hints(tab) }
    tab.scroll_by(css("html"), 0.0, -2000.0)
    before = tab.bounding_boxes(css("#board, .toolbar, .send"))
    press_all(tab, "t t")
    expect tab.bounding_boxes(css("#board, .toolbar, .send")) == before
    expect tab.is_visible("Next market") == is_cleared
    boxes = tab.bounding_boxes(css("header button, h2, .notice, #board, .toolbar"))
    expect tab.count(css(".notice")) == 1
    expect_apart_within(boxes, window_of(width, height))
  }

  expect tab.texts(css(".guidance")) == ["Click or tap the board to adjust your plan."]
  tab.tap(css("#board"))
  expect tab.texts(css(".guidance"))[0]
    .ends_with("or its hinge. The dashed outline is where its flap will land.")
}

test "upright, sending the train from further down the page brings the verdict into sight" {
  tab = packed_on(375, 560, true)
  tab.scroll_by(css("html"), 0.0, 400.0)
  expect tab.bounding_box(css("#board")).y < 0.0
  press_all(tab, "t t")
  expect_apart_within(
    [css(".notice"), css("#board")].map(it => tab.bounding_box(it)),
    window_of(375, 560),
  )
}

fn shows_heading(tab: BrowserTab, title: Str, window: BoundingBox) -> Bool {
  box = tab.bounding_box(css(".findings[aria-label='{title}'] h3"))
  is_within(box, tab.bounding_box(css(".findings-pane"))) and is_within(box, window)
}

test "selecting an awning brings its heading into the list's box, and moves nothing else" {
  set_time_limit(120s)
  (width, height, has_touch) = each((1366, 768, false), (667, 375, true), (667, 375, false))
  (tab, window) = (packed_on(width, height, has_touch), window_of(width, height))
  board = tab.bounding_box(css("#board"))
  expect is_within(tab.bounding_box("By awning"), tab.bounding_box(css(".findings-pane")))
  if has_touch { tab.tap("By awning") } else { tab.click("By awning") }
  expect not shows_heading(tab, "Teal arrow", window)
  tab.click("Select the teal arrow")
  expect shows_heading(tab, "Teal arrow", window) and not shows_heading(tab, "Red fan", window)
  for title in ["Red fan", "Blue sail", "Green skirt", "Orange zigzag", "Purple boot"] {
    tab.press("n")
    expect shows_heading(tab, title, window) and tab.bounding_box(css("#board")) == board
  }

  expect_all_in_sight(tab, window)
}

test "every other way of selecting an awning brings its heading into view too" {
  set_time_limit(120s)
  (width, height) = each((1366, 768), (667, 375))
  (tab, window) = (packed_on(width, height, false), window_of(width, height))
  tab.click("By awning")

  // A press on the teal arrow shows all of its problems, if there's room.
  drag(tab, (59.0, 7.0), (59.0, 7.0))
  expect shows_heading(tab, "Teal arrow", window)
  (teal, pane) = (css(".findings.tint-teal"), css(".findings-pane"))
  expect is_within(tab.bounding_box(teal), tab.bounding_box(pane)) == (height == 768)

  // It's selected again, once the list has been scrolled away from it.
  tab.scroll_by(pane, 0.0, -2000.0)
  expect not shows_heading(tab, "Teal arrow", window)
  tab.click("Select the teal arrow")
  expect shows_heading(tab, "Teal arrow", window)

  // The third hint goes on to the red fan.
  for _ in 0..3 { tab.click("Hint") }
  expect shows_heading(tab, "Red fan", window)

  // A stroke from the ground goes to the purple boot.
  expect not shows_heading(tab, "Purple boot", window)
  drag(tab, (45.5, 42.0), (66.0, 44.0))
  expect shows_heading(tab, "Purple boot", window)

  tab.click("Rush Hour")
  first = tab.texts(css(".of-awning h3 button"))[0]
  expect shows_heading(tab, first, window)
}

test "the page never scrolls to a heading, upright or in a short window" {
  set_time_limit(120s)
  (width, height) = each((390, 844), (1280, 430))
  tab = packed_on(width, height, width == 390)
  if width == 390 { tab.tap("By awning") } else { tab.click("By awning") }
  tab.scroll_by(css("html"), 0.0, -2000.0)
  board = tab.bounding_box(css("#board"))
  if width == 390 { tab.tap("Select the teal arrow") } else { press_all(tab, "n n n n n") }
  expect tab.attribute("Teal arrow", "aria-pressed") == "true"
  expect tab.bounding_box(css("#board")) == board and not tab.overflows_horizontally(css("html"))
  expect shows_heading(tab, "Teal arrow", window_of(width, height)) == (width == 1280)
}

test "by problem, selecting an awning doesn't scroll the list, and nor does switching it" {
  tab = packed_on(667, 375, false)
  choice = tab.bounding_box("By awning")
  tab.click("Select the teal arrow")
  expect tab.bounding_box("By awning") == choice
  tab.click("By awning")
  expect tab.bounding_box("By awning") == choice
  tab.reload()
  expect tab.bounding_box("By awning") == choice and awning_headings(tab).size == 6
}

test "random clicks and keys never break the page" {
  set_time_limit(120s)
  open_tab(each("/", "/?market=busy-7")).run_random_steps(80)
}

test "random clicks and keys never break the page that's listed by awning" {
  set_time_limit(120s)
  tab = open_tab("/?market=packed-9999")
  tab.click("By awning")
  tab.run_random_steps(60)
}
