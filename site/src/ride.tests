import test_tabs { BrowserTab, css, open_tab, wait }
import ./helpers { listed_faults, press_all, solve_by_hints }
import ./rules/markets { markets }

with test_tabs

// Sound needs a real browser, in which a whole run is slow.
fn quiet_tab() -> BrowserTab {
  tab = open_tab("/")
  tab.click("Sound")
  tab
}

fn verdict(tab: BrowserTab) -> List<Text> { tab.texts(css(".verdict p")) }

fn folded(tab: BrowserTab) -> List<Str> {
  ["red", "blue", "green"].filter(color => tab.count(css(".folded.tint-{color}")) == 1)
}

test "the market folds and reopens in a ripple, and is then cleared" {
  tab = quiet_tab()
  tab.set_frame_rate(20)
  solve_by_hints(tab)
  tab.click("Send the train")

  var stages: List<Text> = [folded(tab).join(" ")]
  for _ in 0..90 {
    wait(100ms)
    now = folded(tab).join(" ")
    if stages.last() != now { stages.push(now) }
  }

  expect stages == ["", "red", "red blue", "red blue green", "blue green", "green", ""]
  expect verdict(tab) == ["Clear through, and every basket back in the shade!"]
  tab.click("Next market")
  expect tab.texts(css("h2")) == ["Turn About"] and verdict(tab) == []
  tab.reload()
  expect tab.count(css(".station.cleared")) == 1 and tab.is_visible("First Train, cleared")
}

test "the train stops short of an awning that's in its way, and leaves when that's moved" {
  tab = quiet_tab()
  tab.set_frame_rate(20)
  tab.click("Send the train")
  wait(6s)
  expect verdict(tab) == ["The train had to stop for the green kite."]

  // The kite's tail meets the track at x = 59.43, and the track is measured from x = 36.
  expect tab.attribute(css(".train"), "transform") == "translate(22.93 0)"
  press_all(tab, "n n up")
  expect tab.count(css(".train")) == 0 and verdict(tab) == []
}

test "a train that gets by doesn't clear a market that has other faults" {
  tab = quiet_tab()
  press_all(tab, "n n up t t")
  expect verdict(tab) == ["The train got by, with 8 problems still to put right."]
  expect tab.count(css(".station.cleared")) == 0
}

test "a single fault keeps a market from being cleared, though the train gets by" {
  (market, awning, keys, fault) = each(
    ("First Train", "red fan", "left", "lychees"),
    ("Turn About", "blue sail", "left", "The blue sail hits lamppost A."),
    ("Elbow Room", "red skirt", "h up", "The red skirt and the blue sail fold into each other."),
    ("Rush Hour", "blue kite", "up", "The fixed part of the blue kite doesn't cover its post."),
  )
  tab = quiet_tab()
  tab.click(market)
  solve_by_hints(tab)
  tab.click("Select the {awning}")
  press_all(tab, "{keys} t t")
  expect listed_faults(tab) == [fault]
  expect verdict(tab) == ["The train got by, with 1 problem still to put right."]
  tab.reload()
  expect tab.count(css(".station.cleared")) == 0
}

test "changing the plan or the market calls the train off" {
  tab = quiet_tab()
  tab.set_frame_rate(10)
  solve_by_hints(tab)
  tab.click("Send the train")
  wait(2s)
  expect tab.count(css(".train")) == 1
  tab.click(each("Nudge left", "Undo", "Rush Hour"))
  wait(10s)
  expect tab.count(css(".train, .folded, .station.cleared")) == 0 and verdict(tab) == []
}

test "a plan that another tab spoils while the train runs clears nothing" {
  tab = quiet_tab()
  tab.set_frame_rate(10)
  solve_by_hints(tab)
  other = open_tab("/")
  tab.click("Send the train")
  wait(2s)
  expect tab.count(css(".train")) == 1
  other.press("left")
  wait(10s)
  expect listed_faults(tab) == ["lychees"] and verdict(tab) == []
  expect tab.count(css(".train, .station.cleared")) == 0
}

test "two tabs that run their trains at once each clear their own market" {
  tabs = [quiet_tab(), open_tab("/")]
  tabs[1].click("Lamplighter")
  for tab in tabs {
    tab.set_frame_rate(10)
    solve_by_hints(tab)
  }

  for tab in tabs { tab.click("Send the train") }
  wait(10s)
  for tab in tabs {
    tab.reload()
    expect tab.texts(css(".station.cleared")) == ["1", "4"]
  }
}

test "the markets can be played to the end, and one that was skipped comes round again" {
  set_time_limit(120s)
  tab = quiet_tab()
  tab.click("Turn About")
  for played in 1..=markets.size {
    expect tab.texts(css("h2")) == [markets[played % markets.size].name]
    solve_by_hints(tab)
    tab.click("Send the train")
    tab.click("Skip ahead")
    if played < markets.size { tab.click("Next market") }
  }

  expect verdict(tab) == ["That's all 8 markets cleared, and not a mango bruised!"]
}

test "the sound stays off once it's turned off, and the train runs without it" {
  tab = open_tab("/")
  expect tab.attribute("Sound", "aria-pressed") == "true"
  tab.click("Sound")
  tab.reload()
  expect tab.attribute("Sound", "aria-pressed") == "false"
  press_all(tab, "t t")
  expect verdict(tab) == ["The train had to stop for the green kite."]
}

test "the train runs with the sound on" {
  tab = open_tab("/")
  tab.set_frame_rate(10)
  solve_by_hints(tab)
  tab.click("Send the train")
  wait(1s)
  expect folded(tab) == ["red"]
  tab.click("Skip ahead")
  expect tab.is_visible("Next market")
}

test "a double click sends the train, and doesn't skip its run" {
  tab = quiet_tab()
  tab.double_click(css(".send"))
  expect tab.is_visible("Skip ahead") and verdict(tab) == []
}
