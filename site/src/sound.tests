import test_tabs { open_tab, wait }
import ./helpers { folded, press_all, solve_by_hints, verdict }

with test_tabs

test "the sound stays off once it's turned off, and the train runs without it" {
  tab = open_tab("/")
  expect tab.attribute("Sound", "aria-pressed") == "true"
  tab.click("Sound")
  tab.reload()
  expect tab.attribute("Sound", "aria-pressed") == "false"
  press_all(tab, "t t")
  expect verdict(tab) == ["The train had to stop for the green kite."]
}

test "the train runs with the sound on" {
  tab = open_tab("/")
  tab.set_frame_rate(10)
  solve_by_hints(tab)
  tab.click("Send the train")
  wait(1s)
  expect folded(tab) == ["red"]
  tab.click("Skip ahead")
  expect tab.is_visible("Next market")
}
