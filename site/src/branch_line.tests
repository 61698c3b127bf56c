import test_tabs { BrowserTab, css, open_tab, wait }
import ./helpers {
  choose_market, corners, heading, listed_faults, open_branch_line, press_all, silent_tab,
  solve_by_hints, verdict,
}

with test_tabs

const refusal = "Choose a number from 1 to 9999."

test "each size suggests 1 at first, and a size and a number open that market" {
  tab = open_tab("/")
  open_branch_line(tab)
  expect tab.texts(css(".count")) == List.filled(3, Text("0 cleared, 0 without hints"))
  for size in ["Packed", "Quiet", "Busy"] {
    tab.click(size)
    expect tab.value("Number") == "1"
  }

  tab.type("Number", "4217")
  tab.click("Open market")
  expect heading(tab) == ["Busy 4217"] and tab.count(css("dialog")) == 0
  expect listed_faults(tab).count(line => line.ends_with("needs a hinge across it.")) == 4
  expect tab.address() == "/?market=busy-4217"
  expect tab.attribute(css(".station[aria-current=true]"), "aria-label") == "Branch line"
}

test "anything but a whole number in range is refused, and the market stays" {
  tab = open_tab("/")
  tab.click("Lamplighter")
  open_branch_line(tab)
  for number in ["0", "10000", "3.5", "", "-1", "1e3", "1 2", "seven"] {
    tab.type("Number", number)
    expect not tab.is_visible(refusal)
    tab.click("Open market")
    expect tab.is_visible(refusal) and tab.is_focused("Number") and heading(tab) == ["Lamplighter"]
  }

  tab.type("Number", " 007 ")
  tab.click("Packed")
  tab.click("Open market")
  expect heading(tab) == ["Packed 7"]
}

test "keys that are pressed on the Branch line do nothing to the plan or the train" {
  tab = silent_tab("/")
  tab.click("Lamplighter")
  open_branch_line(tab)
  tab.focus(each("Number", "Quiet", "Open market"))
  press_all(tab, "left up right down down r t escape")
  expect tab.count(css("dialog, .train")) == 0 and tab.is_disabled("Undo") and verdict(tab) == []
  expect heading(tab) == ["Lamplighter"]
}

test "a market can be chosen and played from the keyboard" {
  tab = open_tab("/")
  tab.focus("Rush Hour")
  press_all(tab, "tab enter right right tab 4 2 enter")
  expect heading(tab) == ["Packed 42"] and tab.is_focused("Branch line")
  tab.press("r")
  expect tab.is_enabled("Undo")

  // The Branch line comes back at the size that's being played.
  tab.press("enter")
  expect tab.is_focused("Packed") and tab.is_checked("Packed")
}

test "choosing markets adds nothing to the browser's history" {
  tab = open_tab("/?market=packed-3")
  tab.visit("/?market=quiet-1")
  choose_market(tab, "Busy", "7")
  choose_market(tab, "Quiet", "8")
  tab.click("First Train")
  choose_market(tab, "Busy", "9")
  tab.back()
  expect tab.address() == "/?market=packed-3" and heading(tab) == ["Packed 3"]
}

test "each numbered market keeps its own plan, and the last one reopens" {
  tab = silent_tab("/")
  choose_market(tab, "Quiet", "12")
  tab.press("r")
  turned = corners(tab, "#cloth-0 path")
  for (size, number) in [("Busy", "12"), ("Quiet", "112")] {
    choose_market(tab, size, number)
    expect heading(tab) == ["{size} {number}"] and tab.is_disabled("Start over")
  }

  tab.click("First Train")
  expect tab.address() == "/"
  choose_market(tab, "Quiet", "12")
  expect corners(tab, "#cloth-0 path") == turned and tab.is_enabled("Start over")
  expect tab.is_disabled("Undo")
  tab.visit("/")
  expect heading(tab) == ["Quiet 12"] and corners(tab, "#cloth-0 path") == turned
}

test "opening another numbered market calls the train off, and clears neither" {
  tab = silent_tab("/?market=quiet-12")
  tab.set_frame_rate(10)
  solve_by_hints(tab)
  tab.click("Send the train")
  wait(2s)
  expect tab.count(css(".train")) == 1
  choose_market(tab, "Quiet", "13")
  expect tab.count(css(".train")) == 0
  wait(10s)
  open_branch_line(tab)
  expect verdict(tab) == []
    and tab.texts(css("[data-size=quiet] .count")) == ["0 cleared, 0 without hints"]
}
