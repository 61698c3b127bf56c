import test_tabs { open_tab }
import ./helpers { corners, drag, kite, listed_faults, press_all }

with test_tabs

test "the first market is solved by dragging two awnings and drawing two hinges" {
  tab = open_tab("/")
  drag(tab, (60.0, 6.0), (59.2, 11.8))
  expect corners(tab, kite) == ["51 12", "59 26", "59 6", "67 12"]

  // A stroke that's a little crooked still snaps to the track's edge.
  drag(tab, (50.0, 18.8), (69.0, 19.3))
  expect corners(tab, ".tint-green .landing .area") == ["55 19", "59 12", "63 19"]

  drag(tab, (30.0, 40.0), (34.0, 33.0))
  expect listed_faults(tab)
    == ["The blue skirt is in the train's way.", "The blue skirt needs a hinge across it."]
  drag(tab, (50.0, 29.0), (28.0, 29.0))
  expect listed_faults(tab) == []
  expect tab.is_visible("Every basket is in the shade.") and tab.is_visible("Nothing collides.")
}

test "the first market can be solved from the keyboard" {
  tab = open_tab("/")
  press_all(tab, "n right right right right up up up up up up up h up up up")
  press_all(tab, "n a left down down down down down down h down down down down")
  expect listed_faults(tab) == []
}

test "random clicks and keys never break the page" {
  set_time_limit(120s)
  open_tab(each("/", "/?market=busy-7")).run_random_steps(80)
}

test "random clicks and keys never break the page that's listed by awning" {
  set_time_limit(120s)
  tab = open_tab("/?market=packed-9999")
  tab.click("By awning")
  tab.run_random_steps(60)
}
