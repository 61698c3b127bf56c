import test_tabs { css, open_tab }
import ./helpers { press_all }

with test_tabs

test "pointing at a fault in the list picks it out on the board" {
  tab = open_tab("/")
  tab.hover(css("li", text: "The green kite is in the train's way."))
  expect tab.count(css(".lit .collision")) == 1 and tab.count(css(".dimmed")) == 8
  tab.hover(css("h1"))
  expect tab.count(css(".lit, .dimmed")) == 0
}

test "a fault that's put right while it's pointed at doesn't leave the others dimmed" {
  tab = open_tab("/")
  tab.hover(css("li", text: "The green kite is in the train's way."))
  press_all(tab, "n n up")
  expect tab.count(css(".dimmed")) == 0
}

test "a fault that comes back after the pointer has left isn't picked out" {
  tab = open_tab("/")
  tab.hover(css("li", text: "The green kite is in the train's way."))
  press_all(tab, "n n up")
  tab.hover(css("h1"))
  tab.press("down")
  expect tab.count(css(".collision")) == 1 and tab.count(css(".lit, .dimmed")) == 0
}

test "random clicks and keys never break the page" {
  set_time_limit(120s)
  open_tab(each("/", "/?market=busy-7")).run_random_steps(80)
}

test "random clicks and keys never break the page that's listed by awning" {
  set_time_limit(120s)
  tab = open_tab("/?market=packed-9999")
  tab.click("By awning")
  tab.run_random_steps(60)
}
