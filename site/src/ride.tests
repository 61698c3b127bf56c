import test_tabs { css, open_tab, wait }
import ./geometry/grid { Point }
import ./helpers {
  all_eight_cleared, clear_through, folded, heading, listed_faults, press_all, silent_tab,
  solve_by_hints, tab_with, verdict,
}
import ./rules/market { Market }
import ./rules/markets { markets }
import ./rules/rigging { Hinge, Rigging }
import ./rules/scene { Scene }

with test_tabs

test "the market folds and reopens in a ripple, and is then cleared" {
  tab = silent_tab("/")
  tab.set_frame_rate(20)
  solve_by_hints(tab)
  tab.click("Send the train")

  var stages: List<Text> = [folded(tab).join(" ")]
  for _ in 0..90 {
    wait(100ms)
    now = folded(tab).join(" ")
    if stages.last() != now { stages.push(now) }
  }

  expect stages == ["", "red", "red blue", "red blue green", "blue green", "green", ""]
  expect verdict(tab) == [clear_through]
  tab.click("Next market")
  expect heading(tab) == ["Turn About"] and verdict(tab) == []
  tab.reload()
  expect tab.count(css(".station.cleared")) == 1 and tab.is_visible("First Train, cleared")
}

test "the train stops short of an awning that's in its way, and leaves when that's moved" {
  tab = silent_tab("/")
  tab.set_frame_rate(20)
  tab.click("Send the train")
  wait(6s)
  expect verdict(tab) == ["The train had to stop for the green kite."]

  // The kite's tail meets the track at x = 59.43, and the track is measured from x = 36.
  expect tab.attribute(css(".train"), "transform") == "translate(22.93 0)"
  press_all(tab, "n n up")
  expect tab.count(css(".train")) == 0 and verdict(tab) == []
}

test "a train that gets by doesn't clear a market that has other faults" {
  tab = silent_tab("/")
  press_all(tab, "n n up t t")
  expect verdict(tab) == ["The train got by, with 8 problems still to put right."]
  expect tab.count(css(".station.cleared")) == 0
}

test "a single fault keeps a market from being cleared, though the train gets by" {
  (market, awning, keys, fault) = each(
    ("First Train", "red fan", "left", "lychees"),
    ("Turn About", "blue sail", "left", "The blue sail hits lamppost A."),
    ("Elbow Room", "red skirt", "h up", "The red skirt and the blue sail fold into each other."),
    ("Rush Hour", "blue kite", "up", "The fixed part of the blue kite doesn't cover its post."),
  )
  tab = silent_tab("/")
  tab.click(market)
  solve_by_hints(tab)
  tab.click("Select the {awning}")
  press_all(tab, "{keys} t t")
  expect listed_faults(tab) == [fault]
  expect verdict(tab) == ["The train got by, with 1 problem still to put right."]
  tab.reload()
  expect tab.count(css(".station.cleared")) == 0
}

test "changing the plan or the market calls the train off" {
  tab = silent_tab("/")
  tab.set_frame_rate(10)
  solve_by_hints(tab)
  tab.click("Send the train")
  wait(2s)
  expect tab.count(css(".train")) == 1
  tab.click(each("Nudge left", "Undo", "Rush Hour"))
  wait(10s)
  expect tab.count(css(".train, .folded, .station.cleared")) == 0 and verdict(tab) == []
}

test "a plan that another tab spoils while the train runs clears nothing" {
  tab = silent_tab("/")
  tab.set_frame_rate(10)
  solve_by_hints(tab)
  other = open_tab("/")
  tab.click("Send the train")
  wait(2s)
  expect tab.count(css(".train")) == 1
  other.press("left")
  wait(10s)
  expect listed_faults(tab) == ["lychees"] and verdict(tab) == []
  expect tab.count(css(".train, .station.cleared")) == 0
}

test "two tabs that run their trains at once each clear their own market" {
  tabs = [silent_tab("/"), open_tab("/")]
  tabs[1].click("Lamplighter")
  for tab in tabs {
    tab.set_frame_rate(10)
    solve_by_hints(tab)
  }

  for tab in tabs { tab.click("Send the train") }
  wait(10s)
  for tab in tabs {
    tab.reload()
    expect tab.texts(css(".station.cleared")) == ["1", "4"]
  }
}

test "the markets can be played to the end, and one that was skipped comes round again" {
  set_time_limit(120s)
  tab = silent_tab("/")
  tab.click("Turn About")
  for played in 1..=markets.size {
    expect heading(tab) == [markets[played % markets.size].name]
    solve_by_hints(tab)
    tab.click("Send the train")
    tab.click("Skip ahead")
    if played < markets.size { tab.click("Next market") }
  }

  expect verdict(tab) == [all_eight_cleared]
}

test "a double click sends the train, and doesn't skip its run" {
  tab = silent_tab("/")
  tab.double_click(css(".send"))
  expect tab.is_visible("Skip ahead") and verdict(tab) == []
}

fn expect_to_clear(market: Market, plan: List<Rigging>) {
  tab = tab_with(market, plan)
  tab.click("Sound")
  press_all(tab, "t t")
  expect listed_faults(tab) == [] and not tab.is_disabled("Start over")
  expect verdict(tab) == [clear_through]
}

test "a fixed part may be in two pieces, with the post under only one" {
  var plan = markets[1].solution()

  // The green arrow's hinge goes through (70, 31) and (66, 32).
  plan[2] = Rigging { center: Point(60, 29), turns: 3, hinge: Hinge(Point(10, 2), 22) }
  expect_to_clear(markets[1], plan)
}

test "an open flap may pass over a lamppost" {
  var plan = markets[3].solution()

  // The blue hammer's hinge goes through (60, 28) and (59, 29).
  plan[1] = Rigging { center: Point(49, 30), turns: 2, hinge: Hinge(Point(11, -2), 18) }
  scene = Scene(markets[3], plan)
  expect not scene.canopies[1].flap.intersection(scene.lampposts[2]).is_empty()
  expect_to_clear(markets[3], plan)
}

test "a market stays cleared when its plan is given up" {
  tab = silent_tab("/")
  solve_by_hints(tab)
  press_all(tab, "t t")
  tab.click("Start over")
  tab.reload()
  expect tab.is_visible("First Train, cleared") and listed_faults(tab).size == 9
}
