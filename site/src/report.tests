import random
import test_tabs { BrowserTab, css, open_tab }
import ./geometry/grid { Point }
import ./helpers { listed_faults, press_all, solve_by_hints, tab_with }
import ./rules/inspection { faults }
import ./rules/market { Market }
import ./rules/markets { markets }
import ./rules/rigging { Hinge, Rigging }
import ./rules/scene { Scene }

with test_tabs

// The lines under a heading, which is found by the name that the player sees.
fn lines_under(tab: BrowserTab, title: Str) -> List<Text> {
  tab.texts(css(".findings[aria-label={title}] :is(p, li)"))
}

test "all sixteen of the baskets that start in the sun at Rush Hour are listed" {
  tab = open_tab("/")
  tab.click("Rush Hour")

  // Of the eighteen, only the oranges and the lychees are under an awning, the blue kite.
  expect tab.texts(css(".topic-shade li")) == [
    "mangosteens", "longans", "melons", "bananas", "coconuts", "beans", "guavas", "mangoes",
    "chilies", "limes", "cabbages", "tomatoes", "eggplants", "onions", "pumpkins", "mackerel",
  ]
  expect tab.texts(css(".topic-shade .tally")) == ["16"] and tab.count(css(".sun")) == 16
}

test "an awning that's off its post is listed under Rigging, and the other headings stay clear" {
  tab = open_tab("/")
  tab.click("Rush Hour")
  solve_by_hints(tab)
  expect lines_under(tab, "Rigging") == ["Every awning is hinged, and on its post."]
  tab.click("Select the blue kite")
  tab.press("up")
  expect lines_under(tab, "Open") == ["Every basket is in the shade."]
  expect lines_under(tab, "Folded") == ["Nothing collides."]
  expect lines_under(tab, "Rigging") == ["The fixed part of the blue kite doesn't cover its post."]
}

fn expect_every_fault_once(market: Market, plan: List<Rigging>) {
  tab = tab_with(market, plan)
  found = faults(Scene(market, plan)).keys()
  headings = [
    ("Open", found.filter(fault => fault is :unshaded(_))),
    ("Folded", found.filter(fault => fault is :on_track(_) | :on_lamppost(_, _) | :clash(_, _))),
    ("Rigging", found.filter(fault => fault is :off_post(_) | :unhinged(_))),
  ]

  for (title, listed) in headings {
    heading = ".findings[aria-label={title}]"
    expect tab.texts(css("{heading} li")) == listed.map(fault => names.describe(market, fault))
    expect tab.texts(css("{heading} .tally"))
      == [if listed.is_empty() { "" } else { "{listed.size}" }]
    expect (tab.count(css("{heading}.clear")) == 1) == listed.is_empty()
  }

  expect tab.count(css(".findings li")) == found.size and tab.count(css(".mark")) == found.size
}

// Opening a page is slow, so this takes three plans for each market, and not the usual hundreds.
test "the page lists and marks just the faults that a plan has" {
  set_time_limit(120s)
  seed = each(0..24)
  market = markets[seed % markets.size]
  var rng = random.new(seed)
  plan = market.solution().map(rigging => {
    rigging.moved(Point(rng.below(9) - 4, rng.below(9) - 4))
      .turned(rng.below(4))
      .with_hinge_moved(Point(rng.below(17) - 8, rng.below(17) - 8))
      .with_hinge_tilted(rng.below(24))
  })

  expect_every_fault_once(market, plan)
}

test "the longest lists are shown in full" {
  market = markets[7]

  // Heaped on the track, every pair of awnings clashes. Unhinged in a corner, none is on its post.
  heap = each(
    Rigging { center: Point(36, 24), hinge: Hinge(Point(0, 0), 1) },
    Rigging { center: Point(72, 48) },
  )
  plan = List.filled(market.awnings.size, heap)
  expect faults(Scene(market, plan)).size > 30
  expect_every_fault_once(market, plan)
}

test "a line is picked out only while it's pointed at, however it leaves the list and returns" {
  set_time_limit(120s)
  line = each(
    "beans",
    "The green kite is in the train's way.",
    "The blue skirt needs a hinge across it.",
  )
  tab = open_tab("/")
  other = open_tab("/")

  // Pressing Enter on a button leaves the pointer where it is.
  (player, away, back) = each(
    (tab, ["Hint", "Hint", "Hint", "Hint"][..], "Start over"),
    (other, ["Hint", "Hint", "Hint", "Hint"][..], "Start over"),
    (tab, ["Lamplighter"][..], "First Train"),
  )
  tab.hover(css("li", text: line))
  expect tab.count(css(".lit")) == 1
  for button in away { player.press_in(button, "enter") }
  tab.hover(css("h1"))
  expect tab.count(css(".lit, .dimmed")) == 0
  player.press_in(back, "enter")
  expect tab.is_visible(line) and tab.count(css(".lit, .dimmed")) == 0
}

test "a basket that's listed can be found on the board from the keyboard" {
  tab = open_tab("/")
  tab.press("right")
  tab.focus("Start over")
  tab.press("tab")
  expect tab.count(css(".lit .sun")) == 1
}

// Tells the marks apart by the first thing that's drawn in the lit one.
fn lit_mark(tab: BrowserTab) -> List<Text?> {
  expect tab.count(css(".lit")) == 1
  ["d", "cx", "cy"].map(name => tab.attribute(css(".lit > :first-child"), name))
}

test "Tab reaches every line, and picks out the same mark as pointing at it does" {
  set_time_limit(120s)
  market = markets[3]
  plan: List<Rigging> = [
    Rigging { center: Point(40, 30), hinge: Hinge(Point(0, 0), 6) },
    Rigging { center: Point(36, 28) },
  ]

  // The plan has faults of every kind.
  found = faults(Scene(market, plan)).keys()
  expect found.any(it => it is :unshaded(_)) and found.any(it => it is :on_track(_))
  expect found.any(it => it is :on_lamppost(_, _)) and found.any(it => it is :clash(_, _))
  expect found.any(it => it is :off_post(_)) and found.any(it => it is :unhinged(_))

  tab = tab_with(market, plan)
  pointed_at = listed_faults(tab).map(line => {
    tab.hover(css("li", text: line))
    lit_mark(tab)
  })

  tab.hover(css("h1"))
  tab.focus("Start over")
  for mark in pointed_at {
    tab.press("tab")
    expect lit_mark(tab) == mark
  }

  tab.focus("Hint")
  expect tab.count(css(".lit, .dimmed")) == 0
}

test "the keys still work from a line, and once that line has gone" {
  tab = open_tab("/")
  press_all(tab, "n n")
  tab.press_in("The green kite is in the train's way.", "up")
  expect tab.is_visible("Nothing collides.") and tab.count(css(".lit, .dimmed")) == 0
  tab.press("down")
  expect tab.count(css(".collision")) == 1 and tab.count(css(".lit, .dimmed")) == 0
}

test "a line that's tapped is picked out until the board is touched" {
  tab = open_tab("/")
  tab.tap(css("li", text: "beans"))
  expect tab.count(css(".lit .sun")) == 1
  tab.finger_down(css("#board"), 60.0, 6.0)
  tab.finger_move(css("#board"), 59.0, 12.0)
  tab.finger_up()
  expect tab.count(css(".lit, .dimmed")) == 0
  tab.tap(css("li", text: "beans"))
  expect tab.count(css(".lit .sun")) == 1
}
