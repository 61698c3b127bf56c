import random
import test_tabs { BoundingBox, BrowserTab, css, open_tab, wait }
import ./geometry/grid { Point }
import ./helpers {
  awning_headings, choose_market, chosen_list, corners, drag, expect_all_in_sight, heading, hold,
  is_within, listed_faults, lit_mark, packed_on, press_all, silent_tab, solve_by_hints, tab_with,
  verdict, window_of,
}
import ./rules/inspection { faults }
import ./rules/market { Market }
import ./rules/markets { markets }
import ./rules/rigging { Hinge, Rigging }
import ./rules/scene { Scene }

with test_tabs

// The lines under a heading, which is found by the name that the player sees.
fn lines_under(tab: BrowserTab, title: Str) -> List<Text> {
  tab.texts(css(".findings[aria-label='{title}'] :is(p, li)"))
}

test "the first market's faults are listed, and marked on the board" {
  tab = open_tab("/")
  expect tab.is_visible("These are in the sun:")
  expect tab.texts(css(".topic-shade li"))
    == ["coconuts", "beans", "guavas", "chilies", "limes", "cabbages"]
  expect tab.texts(css(".topic-clearance li")) == ["The green kite is in the train's way."]
  expect tab.texts(css(".topic-rigging li"))
    == ["The blue skirt needs a hinge across it.", "The green kite needs a hinge across it."]
  expect tab.texts(css(".tally")) == ["6", "1", "2"]
  expect tab.count(css(".sun")) == 6

  // The kite's tail, at (60, 20), pokes one step over the track's edge.
  expect corners(tab, ".collision") == ["59.429 19", "60 20", "60.571 19"]
}

test "a flap that lands on a lamppost or on a neighbor is named with what it hits" {
  tab = open_tab("/")
  tab.click("Rush Hour")
  solve_by_hints(tab)

  // The green sail's flap then reaches over lamppost F, as far as the purple swallow's.
  tab.click("Select the green sail")
  press_all(tab, "right right right")
  expect tab.texts(css(".topic-clearance li")) == [
    "The green sail hits lamppost F.",
    "The green sail and the purple swallow fold into each other.",
  ]
  expect tab.count(css(".collision")) == 2
}

test "all sixteen of the baskets that start in the sun at Rush Hour are listed" {
  tab = open_tab("/")
  tab.click("Rush Hour")

  // Of the eighteen, only the oranges and the lychees are under an awning, the blue kite.
  expect tab.texts(css(".topic-shade li")) == [
    "mangosteens", "longans", "melons", "bananas", "coconuts", "beans", "guavas", "mangoes",
    "chilies", "limes", "cabbages", "tomatoes", "eggplants", "onions", "pumpkins", "mackerel",
  ]
  expect tab.texts(css(".topic-shade .tally")) == ["16"] and tab.count(css(".sun")) == 16
}

test "an awning that's off its post is listed under Rigging, and the other headings stay clear" {
  tab = open_tab("/")
  tab.click("Rush Hour")
  solve_by_hints(tab)
  expect lines_under(tab, "Rigging") == ["Every awning is hinged, and on its post."]
  tab.click("Select the blue kite")
  tab.press("up")
  expect lines_under(tab, "Open") == ["Every basket is in the shade."]
  expect lines_under(tab, "Folded") == ["Nothing collides."]
  expect lines_under(tab, "Rigging") == ["The fixed part of the blue kite doesn't cover its post."]
}

test "the list follows a drag before it's let go" {
  tab = open_tab("/")
  hold(tab, (60.0, 6.0), (60.0, 5.0))
  expect tab.texts(css(".topic-clearance li")) == []
}

fn expect_every_fault_once(market: Market, plan: List<Rigging>) {
  tab = tab_with(market, plan)
  found = faults(Scene(market, plan)).keys()
  headings = [
    ("Open", found.filter(fault => fault is :unshaded(_))),
    ("Folded", found.filter(fault => fault is :on_track(_) | :on_lamppost(_, _) | :clash(_, _))),
    ("Rigging", found.filter(fault => fault is :off_post(_) | :unhinged(_))),
  ]

  for (title, listed) in headings {
    heading = ".findings[aria-label={title}]"
    expect tab.texts(css("{heading} li")) == listed.map(fault => names.describe(market, fault))
    expect tab.texts(css("{heading} .tally"))
      == [if listed.is_empty() { "" } else { "{listed.size}" }]
    expect (tab.count(css("{heading}.clear")) == 1) == listed.is_empty()
  }

  expect tab.count(css(".findings li")) == found.size and tab.count(css(".mark")) == found.size
  expect_same_lines_by_awning(tab, market)
}

// This goes by what the player sees: the names in a line By problem, and the colors on a rim.
fn expect_same_lines_by_awning(tab: BrowserTab, market: Market) {
  awnings = List.filled_by(market.awnings.size, i => i)
  lines = listed_faults(tab).map(line => {
    concerned = awnings.filter(i => if line.ends_with(".") {
      line.contains(names.awning_name(market, i))
    } else {
      tab.count(css("[data-produce={line}] .tint-{names.color_of(i).name}")) > 0
    })

    (copy line, concerned)
  })

  tab.click("By awning")
  expect listed_faults(tab).size == lines.size
  headings = awning_headings(tab)
  for i in awnings {
    title = names.awning_title(market, i)
    own = lines.filter(it => it.1[0] == i).map(it => it.0)
    is_ready = not lines.any(it => it.1.has(i))
    expect tab.texts(css(".findings[aria-label='{title}'] li")) == own
    expect headings[i] == if is_ready { "{title} ✓" } else { "{title} {own.size}" }
    expect lines_under(tab, title).has("Ready for the train.") == is_ready
  }
}

// Opening a page is slow, so this takes three plans for each market, and not the usual hundreds.
test "the page lists and marks just the faults that a plan has" {
  set_time_limit(120s)
  seed = each(0..24)
  market = markets[seed % markets.size]
  var rng = random.new(seed)
  plan = market.solution().map(rigging => {
    rigging.moved(Point(rng.below(9) - 4, rng.below(9) - 4))
      .turned(rng.below(4))
      .with_hinge_moved(Point(rng.below(17) - 8, rng.below(17) - 8))
      .with_hinge_tilted(rng.below(24))
  })

  expect_every_fault_once(market, plan)
}

test "the longest lists are shown in full" {
  set_time_limit(120s)
  market = markets[7]

  // Heaped on the track, every pair of awnings clashes. Unhinged in a corner, none is on its post.
  heap = each(
    Rigging { center: Point(36, 24), hinge: Hinge(Point(0, 0), 1) },
    Rigging { center: Point(72, 48) },
  )
  plan = List.filled(market.awnings.size, heap)
  expect faults(Scene(market, plan)).size > 30
  expect_every_fault_once(market, plan)
}

fn marked_headings(tab: BrowserTab) -> List<Text> { tab.texts(css("h3 [aria-pressed=true]")) }

test "First Train opens by problem, and can be listed by awning" {
  tab = open_tab("/")
  expect chosen_list(tab) == ["By problem"] and awning_headings(tab).is_empty()
  expect tab.texts(css(".tally")) == ["6", "1", "2"]
  tab.click("By awning")
  expect chosen_list(tab) == ["By awning"] and marked_headings(tab) == ["Red fan"]
  expect awning_headings(tab) == ["Red fan ✓", "Blue skirt 4", "Green kite 5"]
  expect lines_under(tab, "Red fan") == ["Ready for the train."]
  expect lines_under(tab, "Blue skirt") == [
    "These are in the sun:",
    "coconuts",
    "beans",
    "guavas",
    "The blue skirt needs a hinge across it.",
  ]
  expect lines_under(tab, "Green kite") == [
    "These are in the sun:",
    "chilies",
    "limes",
    "cabbages",
    "The green kite is in the train's way.",
    "The green kite needs a hinge across it.",
  ]
  expect tab.count(css(".findings")) == 3
  expect tab.count(css(".findings.tint-red + .findings.tint-blue + .findings.tint-green")) == 1
}

test "Packed 9999's problems go under six awnings, and are found on the board as before" {
  set_time_limit(120s)
  tab = open_tab("/?market=packed-9999")
  longans = css("li", text: "longans")
  tab.hover(longans)
  basket = lit_mark(tab)

  tab.click("By awning")
  expect awning_headings(tab) == [
    "Red fan 4", "Blue sail 4", "Green skirt 6", "Orange zigzag 3", "Purple boot 5", "Teal arrow 6",
  ]
  expect lines_under(tab, "Teal arrow") == [
    "These are in the sun:",
    "mangosteens",
    "longans",
    "The teal arrow hits lamppost F.",
    "The teal arrow hits lamppost H.",
    "The fixed part of the teal arrow doesn't cover its post.",
    "The teal arrow needs a hinge across it.",
  ]
  tab.hover(longans)
  expect lit_mark(tab) == basket
  tab.hover(css("h1"))
  tab.focus("Teal arrow")
  expect tab.count(css(".lit")) == 0
  press_all(tab, "tab tab")
  expect lit_mark(tab) == basket
}

test "pressing a heading selects its awning, and the mark follows the selection" {
  set_time_limit(120s)
  tab = open_tab("/?market=busy-4217")
  tab.click("By awning")
  cloths = ["red", "blue", "green", "orange"].map(color => ".tint-{color} .fixed .cloth")
  before = cloths.map(cloth => corners(tab, cloth))
  if each(true, false) { tab.click("Green arrow") } else { tab.press_in("Green arrow", "enter") }
  expect marked_headings(tab) == ["Green arrow"] and tab.is_disabled("Undo")
  expect tab.attribute("Select the green arrow", "aria-pressed") == "true"
  tab.press("r")
  expect List.filled_by(4, i => corners(tab, cloths[i]) != before[i]) == [false, false, true, false]
  tab.press("n")
  expect marked_headings(tab) == ["Orange zigzag"]
}

test "switching the list leaves the train, the verdict, the plan and Undo alone" {
  set_time_limit(120s)
  tab = silent_tab("/?market=busy-4217")
  tab.set_frame_rate(10)
  tab.click("Hint")
  saved = ["awnings", "awnings-branch-line"].map(key => tab.stored(:local, key))
  tab.click("Send the train")
  tab.click("By awning")
  expect tab.is_visible("Skip ahead") and verdict(tab).is_empty()
  wait(20s)
  expect verdict(tab) == ["The train had to stop for the red skirt."]
  tab.click("By problem")
  expect verdict(tab) == ["The train had to stop for the red skirt."]
  expect ["awnings", "awnings-branch-line"].map(key => tab.stored(:local, key)) == saved
  tab.click("Undo")
  expect tab.is_disabled("Start over") and tab.is_disabled("Undo")
}

test "the choice of list is remembered, for all markets" {
  set_time_limit(120s)
  tab = open_tab("/")
  tab.click("By awning")
  choose_market(tab, "Quiet", "1")
  tab.reload()
  expect heading(tab) == ["Quiet 1"]
  expect chosen_list(tab) == ["By awning"] and awning_headings(tab).size == 3
  tab.click("By problem")
  tab.reload()
  expect chosen_list(tab) == ["By problem"] and awning_headings(tab).is_empty()
  expect ["Open", "Folded", "Rigging"].all(title => not lines_under(tab, title).is_empty())
}

test "the list can be switched when storage is full, or holds a choice that can't be read" {
  tab = open_tab("/")
  tab.store(:local, "awnings-list", `"by_color"`)
  tab.reload()
  expect chosen_list(tab) == ["By problem"]
  tab.set_storage_full(each(true, false))
  tab.click("By awning")
  expect awning_headings(tab).size == 3
}

test "the list is switched by keyboard, and the arrows still nudge from there" {
  tab = open_tab("/")
  tab.focus("Hint")
  press_all(tab, "tab tab {each("enter", "space")}")
  expect chosen_list(tab) == ["By awning"] and tab.is_disabled("Undo")
  tab.press("left")
  expect chosen_list(tab) == ["By awning"] and tab.is_enabled("Undo")
  press_all(tab, "shift+tab enter")
  expect chosen_list(tab) == ["By problem"]
}

test "by awning, the list follows a drag" {
  tab = open_tab("/")
  tab.click("By awning")
  hold(tab, (60.0, 6.0), (59.0, 12.0))
  expect awning_headings(tab) == ["Red fan ✓", "Blue skirt 4", "Green kite 2"]
  tab.press("escape")
  expect awning_headings(tab) == ["Red fan ✓", "Blue skirt 4", "Green kite 5"]
}

test "two awnings that fold into each other are listed once, and neither is ready" {
  var plan = markets[7].solution()
  plan[2] = plan[2].moved(Point(3, 0))
  tab = tab_with(markets[7], plan)
  tab.click("By awning")
  expect lines_under(tab, "Green sail")
    .has("The green sail and the purple swallow fold into each other.")
  expect awning_headings(tab)[4] == "Purple swallow 0"
  expect lines_under(tab, "Purple swallow") == ["Shares 1 problem, listed under Green sail."]
}

test "a shared basket in the sun is listed once, and neither of its awnings is ready" {
  var plan = markets[2].solution()
  plan[2] = markets[2].awnings[2].start
  tab = tab_with(markets[2], plan)
  tab.click("By awning")
  expect lines_under(tab, "Green boot").has("mackerel")
  expect awning_headings(tab)[3] == "Orange fan 0"
  expect lines_under(tab, "Orange fan") == ["Shares 1 problem, listed under Green boot."]
}

test "an awning's own problems come before the line about those that it shares" {
  tab = open_tab("/")
  tab.click("Good Neighbors")
  solve_by_hints(tab)
  tab.click("By awning")
  tab.click("Select the orange fan")
  press_all(tab, "right right right")
  expect awning_headings(tab) == ["Red hammer ✓", "Blue sail ✓", "Green boot 1", "Orange fan 3"]
  expect lines_under(tab, "Green boot") == ["These are in the sun:", "mackerel"]
  expect lines_under(tab, "Orange fan") == [
    "These are in the sun:",
    "onions",
    "The orange fan hits lamppost B.",
    "The fixed part of the orange fan doesn't cover its post.",
    "Shares 1 problem, listed under Green boot.",
  ]
}

fn shows_heading(tab: BrowserTab, title: Str, window: BoundingBox) -> Bool {
  box = tab.bounding_box(css(".findings[aria-label='{title}'] h3"))
  is_within(box, tab.bounding_box(css(".findings-pane"))) and is_within(box, window)
}

test "selecting an awning brings its heading into the list's box, and moves nothing else" {
  set_time_limit(120s)
  (width, height, has_touch) = each((1366, 768, false), (667, 375, true), (667, 375, false))
  (tab, window) = (packed_on(width, height, has_touch), window_of(width, height))
  board = tab.bounding_box(css("#board"))
  expect is_within(tab.bounding_box("By awning"), tab.bounding_box(css(".findings-pane")))
  if has_touch { tab.tap("By awning") } else { tab.click("By awning") }
  expect not shows_heading(tab, "Teal arrow", window)
  tab.click("Select the teal arrow")
  expect shows_heading(tab, "Teal arrow", window) and not shows_heading(tab, "Red fan", window)
  for title in ["Red fan", "Blue sail", "Green skirt", "Orange zigzag", "Purple boot"] {
    tab.press("n")
    expect shows_heading(tab, title, window) and tab.bounding_box(css("#board")) == board
  }

  expect_all_in_sight(tab, window)
}

test "every other way of selecting an awning brings its heading into view too" {
  set_time_limit(120s)
  (width, height) = each((1366, 768), (667, 375))
  (tab, window) = (packed_on(width, height, false), window_of(width, height))
  tab.click("By awning")

  // A press on the teal arrow shows all of its problems, if there's room.
  drag(tab, (59.0, 7.0), (59.0, 7.0))
  expect shows_heading(tab, "Teal arrow", window)
  (teal, pane) = (css(".findings.tint-teal"), css(".findings-pane"))
  expect is_within(tab.bounding_box(teal), tab.bounding_box(pane)) == (height == 768)

  // It's selected again, once the list has been scrolled away from it.
  tab.scroll_by(pane, 0.0, -2000.0)
  expect not shows_heading(tab, "Teal arrow", window)
  tab.click("Select the teal arrow")
  expect shows_heading(tab, "Teal arrow", window)

  // The third hint goes on to the red fan.
  for _ in 0..3 { tab.click("Hint") }
  expect shows_heading(tab, "Red fan", window)

  // A stroke from the ground goes to the purple boot.
  expect not shows_heading(tab, "Purple boot", window)
  drag(tab, (45.5, 42.0), (66.0, 44.0))
  expect shows_heading(tab, "Purple boot", window)

  tab.click("Rush Hour")
  first = tab.texts(css(".of-awning h3 button"))[0]
  expect shows_heading(tab, first, window)
}

test "the page never scrolls to a heading, upright or in a short window" {
  set_time_limit(120s)
  (width, height) = each((390, 844), (1280, 430))
  tab = packed_on(width, height, width == 390)
  if width == 390 { tab.tap("By awning") } else { tab.click("By awning") }
  tab.scroll_by(css("html"), 0.0, -2000.0)
  board = tab.bounding_box(css("#board"))
  if width == 390 { tab.tap("Select the teal arrow") } else { press_all(tab, "n n n n n") }
  expect tab.attribute("Teal arrow", "aria-pressed") == "true"
  expect tab.bounding_box(css("#board")) == board and not tab.overflows_horizontally(css("html"))
  expect shows_heading(tab, "Teal arrow", window_of(width, height)) == (width == 1280)
}

test "by problem, selecting an awning doesn't scroll the list, and nor does switching it" {
  tab = packed_on(667, 375, false)
  choice = tab.bounding_box("By awning")
  tab.click("Select the teal arrow")
  expect tab.bounding_box("By awning") == choice
  tab.click("By awning")
  expect tab.bounding_box("By awning") == choice
  tab.reload()
  expect tab.bounding_box("By awning") == choice and awning_headings(tab).size == 6
}
