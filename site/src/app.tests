import test_tabs { BrowserTab, css, open_tab, wait }
import ./helpers { clear_through, corners, drag, kite, listed_faults, press_all, verdict }

with test_tabs

const readme: Str = embed "../../README.md"

table key_named(name: Str) -> Text {
  "←"  => "left"
  "→"  => "right"
  "↑"  => "up"
  "↓"  => "down"
  else => name.lower_ascii()
}

// A key is in backticks, and is pressed once unless a number comes next, as in "`↑` 7 times".
fn follow_step(tab: BrowserTab, step: Str) {
  pieces = step.split('`').list()
  for i in 1..pieces.size by 2 {
    times = pieces[i + 1].trim().cut(' ').0.to_int() else 1
    for _ in 0..times { tab.press(key_named(pieces[i])) }
  }
}

test "the README's example clears First Train, just as it's written" {
  set_time_limit(120s)
  section = readme.cut_text("## Clear your first market").1 else panic("there's no example")
  steps = section.cut_text("\n## ").0.lines().filter(line => line.contains(". Press `"))
  tab = open_tab("/")
  tab.set_frame_rate(10)
  has_played_before = each(false, true)
  if has_played_before {
    press_all(tab, "n r h r")
    for button in ["Turn About", "First Train", "Start over"] { tab.click(button) }
    tab.reload()
  }

  // These count the problems under Open, Folded and Rigging.
  counts = steps.map(step => {
    follow_step(tab, step)
    tab.texts(css(".tally")).join(",")
  })

  expect counts == ["3,2,2", "3,1,1", ",1,1", ",,", ",,"]
  wait(10s)
  expect verdict(tab) == [clear_through] and steps[4].contains(clear_through)
  expect tab.is_visible("First Train, cleared")
}

test "the first market is solved by dragging two awnings and drawing two hinges" {
  tab = open_tab("/")
  drag(tab, (60.0, 6.0), (59.2, 11.8))
  expect corners(tab, kite) == ["51 12", "59 26", "59 6", "67 12"]

  // A stroke that's a little crooked still snaps to the track's edge.
  drag(tab, (50.0, 18.8), (69.0, 19.3))
  expect corners(tab, ".tint-green .landing .area") == ["55 19", "59 12", "63 19"]

  drag(tab, (30.0, 40.0), (34.0, 33.0))
  expect listed_faults(tab)
    == ["The blue skirt is in the train's way.", "The blue skirt needs a hinge across it."]
  drag(tab, (50.0, 29.0), (28.0, 29.0))
  expect listed_faults(tab) == []
  expect tab.is_visible("Every basket is in the shade.") and tab.is_visible("Nothing collides.")
}

test "the first market can be solved from the keyboard" {
  tab = open_tab("/")
  press_all(tab, "n right right right right up up up up up up up h up up up")
  press_all(tab, "n a left down down down down down down h down down down down")
  expect listed_faults(tab) == []
}

test "random clicks and keys never break the page" {
  set_time_limit(120s)
  open_tab(each("/", "/?market=busy-7")).run_random_steps(80)
}

test "random clicks and keys never break the page that's listed by awning" {
  set_time_limit(120s)
  tab = open_tab("/?market=packed-9999")
  tab.click("By awning")
  tab.run_random_steps(60)
}
