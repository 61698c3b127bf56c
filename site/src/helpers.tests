// What the page tests share, from opening a page to reading it back.
import json { Json }
import test_tabs { BoundingBox, BrowserTab, css, open_blank_tab, open_tab }
import ./geometry/outline { Vector }
import ./rules/market { Market }
import ./rules/rigging { Rigging }

// Opening a page

// A touch screen has larger buttons.
pub fn tab_on(address: Str, width: Int, height: Int, has_touch: Bool) -> BrowserTab {
  tab = open_blank_tab()
  if has_touch { tab.add_touch_screen() }
  tab.resize(width, height)
  tab.visit(address)
  tab
}

// Sound needs a real browser, which is slow.
pub fn silent_tab(address: Str) -> BrowserTab {
  tab = open_tab(address)
  tab.click("Sound")
  tab
}

data Saved { last_played: Text, plans: Map<Text, List<Rigging>> }

Saved is Json

// Opens the page at a market, with this plan saved for it.
pub fn tab_with(market: Market, plan: List<Rigging>) -> BrowserTab {
  saved = Saved { last_played: market.name, plans: Map.of([market], it => (it.name, copy plan)) }
  tab = open_tab("/")
  tab.store(:local, "awnings", json.encode(saved))
  tab.reload()
  tab
}

// Packed 9999, which has a long list.
pub fn packed_on(width: Int, height: Int, has_touch: Bool = false) -> BrowserTab {
  tab = tab_on("/?market=packed-9999", width, height, has_touch)
  tab.set_frame_rate(10)
  tab
}

// The last hint leaves the green kite selected, unless another awning is named.
pub fn solved_first_train(
  width: Int = 1280,
  height: Int = 800,
  has_touch: Bool = false,
  selecting: Str? = none,
) -> BrowserTab {
  tab = tab_on("/", width, height, has_touch)
  tab.set_frame_rate(10)
  tab.click("Sound")
  for _ in 0..4 { tab.click("Hint") }
  if selecting is some(awning) { tab.click("Select the {awning}") }
  tab
}

// The same tab, with this choice of list.
pub fn with_list(choice: Str, tab: BrowserTab) -> BrowserTab {
  tab.click(choice)
  tab
}

// The same tab, scrolled to its foot. The wheel is turned over the board, since over the list it
// might scroll only that.
pub fn at_foot(tab: BrowserTab) -> BrowserTab {
  tab.scroll_by(css("#board"), 0.0, 5000.0)
  expect tab.bounding_box(css(".page")).y < 0.0
  tab
}

// Playing by keys and buttons

pub fn press_all(tab: BrowserTab, keys: Str) {
  for key in keys.split(' ') { tab.press(key) }
}

pub fn solve_by_hints(tab: BrowserTab) {
  for _ in 0..12 {
    if not tab.is_disabled("Hint") { tab.click("Hint") }
  }
}

pub fn open_branch_line(tab: BrowserTab) { tab.click(css(".station[aria-label='Branch line']")) }

pub fn choose_market(tab: BrowserTab, size: Str, number: Str) {
  open_branch_line(tab)
  tab.click(size)
  tab.type("Number", number)
  tab.click("Open market")
}

// Playing by pointer

// Begins a drag, and leaves the button down. The places are on the market's grid.
pub fn hold(tab: BrowserTab, from: (F64, F64), to: (F64, F64)) {
  tab.point_at(css("#board"), from.0, from.1)
  tab.pointer_down()
  tab.point_at(css("#board"), to.0, to.1)
}

pub fn drag(tab: BrowserTab, from: (F64, F64), to: (F64, F64)) {
  hold(tab, from, to)
  tab.pointer_up()
}

// Where a place on the market's grid is in the window.
pub fn pixel_at(tab: BrowserTab, x: F64, y: F64) -> Vector {
  board = tab.bounding_box(css("#board"))
  Vector { x, y }.times(board.width / 72.0).plus(Vector { x: board.x, y: board.y })
}

// Page tests have no stylus.
pub type Pointer = mouse | finger

// These take a pixel of the window. A step that's aimed at the board would first scroll to it.
pub fn Pointer.press(self, tab: BrowserTab, pixel: Vector) {
  page = tab.bounding_box(css("html"))
  match self {
    :mouse => {
      @move(tab, pixel)
      tab.pointer_down()
    }
    :finger => tab.finger_down(css("html"), pixel.x - page.x, pixel.y - page.y)
  }
}

pub fn Pointer.move(self, tab: BrowserTab, pixel: Vector) {
  page = tab.bounding_box(css("html"))
  match self {
    :mouse => tab.point_at(css("html"), pixel.x - page.x, pixel.y - page.y)
    :finger => tab.finger_move(css("html"), pixel.x - page.x, pixel.y - page.y)
  }
}

pub fn Pointer.lift(self, tab: BrowserTab) {
  match self {
    :mouse => tab.pointer_up()
    :finger => tab.finger_up()
  }
}

// Presses at a pixel, goes so many pixels from there, and lifts.
pub fn Pointer.slip(self, tab: BrowserTab, from: Vector, x: F64, y: F64) {
  @press(tab, from)
  @move(tab, from.plus(Vector { x, y }))
  @lift(tab)
}

// Reading the page's words

pub fn heading(tab: BrowserTab) -> List<Text> { tab.texts(css(".briefing h2")) }

pub fn verdict(tab: BrowserTab) -> List<Text> { tab.texts(css(".verdict p")) }

pub const clear_through = "Clear through, and every basket back in the shade!"
pub const all_eight_cleared = "That's all 8 markets cleared, and not a mango bruised!"

pub fn listed_faults(tab: BrowserTab) -> List<Text> { tab.texts(css(".findings li")) }

pub fn chosen_list(tab: BrowserTab) -> List<Text> {
  tab.texts(css("[aria-label=List] [aria-pressed=true]"))
}

// The headings By awning, such as "Red fan 4", or "Red fan ✓" for one that has a check mark.
pub fn awning_headings(tab: BrowserTab) -> List<Text> {
  tab.texts(css(".of-awning h3 button")).map(title => {
    tally = ".findings[aria-label='{title}'] .tally"
    "{title} {tab.texts(css(tally))[0]}{"✓".repeat(tab.count(css("{tally} svg")))}"
  })
}

// Reading the board

// The corners of a drawn path, sorted, so that it doesn't matter which comes first.
pub fn corners(tab: BrowserTab, selector: Str) -> List<Text> {
  path = tab.attribute(css(selector), "d") else ""
  var found = Set<Text>()
  for corner in path.replace("M", "L").replace("Z", "").split('L') {
    if not corner.is_empty() { found.add(corner) }
  }

  var listed = List<Text>()
  for corner in found { listed.push(corner) }
  listed.sorted()
}

// A test can't read an opacity, but `on-show` is all that fades the working lines.
pub fn shows(tab: BrowserTab, selector: Str) -> Bool {
  tab.is_visible(css("#board:not(.on-show) {selector}"))
}

// Tells the marks apart by the first thing that's drawn in the lit one.
pub fn lit_mark(tab: BrowserTab) -> List<Text?> {
  expect tab.count(css(".lit")) == 1
  ["d", "cx", "cy"].map(name => tab.attribute(css(".lit > :first-child"), name))
}

// First Train's red fan, which `fan_nudged` has one step to the right, and its green kite.
pub const fan = ".tint-red .fixed .cloth"
pub const fan_at_start: List<Text> = ["15 6", "20 11", "20 18", "5 14", "5 18"]
pub const fan_nudged: List<Text> = ["16 6", "21 11", "21 18", "6 14", "6 18"]
pub const kite = ".tint-green .fixed .cloth"
pub const kite_at_start: List<Text> = ["52 6", "60 0", "60 20", "68 6"]

// The kite's post is at (60, 12), so a hinge along y = 9 makes a flap of all that's above it.
pub const kite_nose: List<Text> = ["52 6", "53.714 9", "60 0", "66.286 9", "68 6"]

// Whether the red fan's hinge goes through this point, at an angle that starts with these digits.
// In First Train, its pivot starts at (12, 18), with a knob at (19, 18).
pub fn has_hinge(tab: BrowserTab, pivot: Str, degrees: Str) -> Bool {
  tab.count(css(".tint-red .hinge[transform^=\"translate({pivot}) rotate({degrees}\"]")) == 1
}

// Whether First Train's blue skirt is centered here, and turned as it starts.
pub fn has_skirt_at(tab: BrowserTab, x: Int, y: Int) -> Bool {
  corners(tab, "#cloth-1 path")
    == ["{x - 7} {y - 9}", "{x - 7} {y + 9}", "{x + 7} {y - 5}", "{x + 7} {y + 5}"].sorted()
}

// The colors of those of First Train's awnings that are folded.
pub fn folded(tab: BrowserTab) -> List<Str> {
  ["red", "blue", "green"].filter(color => tab.count(css(".folded.tint-{color}")) == 1)
}

// Reading the layout

pub fn is_within(inner: BoundingBox, outer: BoundingBox) -> Bool {
  outer.x <= inner.x
    and inner.x + inner.width <= outer.x + outer.width
    and outer.y <= inner.y
    and inner.y + inner.height <= outer.y + outer.height
}

pub fn window_of(width: Int, height: Int) -> BoundingBox {
  BoundingBox { x: 0.0, y: 0.0, width: F64(width), height: F64(height) }
}

pub fn expect_apart_within(boxes: [BoundingBox], window: BoundingBox) {
  for i, box in boxes {
    expect is_within(box, window) and not boxes[..i].any(other => other.overlaps(box))
  }
}

// This is for a market of six awnings, in a window that should have room for it all.
pub fn expect_all_in_sight(tab: BrowserTab, window: BoundingBox) {
  board = tab.bounding_box(css("#board"))
  expect board.height >= 240.0 and board.width.is_near(1.5 * board.height, 0.1)

  // There are six awnings, two tools, six to turn and nudge, Undo, Redo, Folded and Send the train.
  controls = tab.bounding_boxes(css(".toolbar :is(button, label), .send"))
  expect controls.size == 18
  expect_apart_within(controls + [board], window)
}
