import test_tabs { open_tab }

with test_tabs

test "random clicks and keys never break the page" {
  set_time_limit(120s)
  open_tab(each("/", "/?market=busy-7")).run_random_steps(80)
}

test "random clicks and keys never break the page that's listed by awning" {
  set_time_limit(120s)
  tab = open_tab("/?market=packed-9999")
  tab.click("By awning")
  tab.run_random_steps(60)
}
