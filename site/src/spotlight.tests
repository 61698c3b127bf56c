import random
import test_tabs { BrowserTab, css, open_tab, wait }
import ./geometry/grid { Point }
import ./geometry/outline { Vector }
import ./helpers {
  Pointer, chosen_list, hold, listed_faults, lit_mark, packed_on, press_all, tab_with, with_list,
}
import ./rules/inspection { faults }
import ./rules/markets { markets }
import ./rules/rigging { Hinge, Rigging }
import ./rules/scene { Scene }

with test_tabs

test "pointing at a fault in the list picks it out on the board" {
  tab = open_tab("/")
  tab.hover(css("li", text: "The green kite is in the train's way."))
  expect tab.count(css(".lit .collision")) == 1 and tab.count(css(".dimmed")) == 8
  tab.hover(css("h1"))
  expect tab.count(css(".lit, .dimmed")) == 0
}

test "a fault that's put right while it's pointed at doesn't leave the others dimmed" {
  tab = open_tab("/")
  tab.hover(css("li", text: "The green kite is in the train's way."))
  press_all(tab, "n n up")
  expect tab.count(css(".dimmed")) == 0
}

test "a fault that comes back after the pointer has left isn't picked out" {
  tab = open_tab("/")
  tab.hover(css("li", text: "The green kite is in the train's way."))
  press_all(tab, "n n up")
  tab.hover(css("h1"))
  tab.press("down")
  expect tab.count(css(".collision")) == 1 and tab.count(css(".lit, .dimmed")) == 0
}

test "a line is picked out only while it's pointed at, however it leaves the list and returns" {
  set_time_limit(120s)
  line = each(
    "beans",
    "The green kite is in the train's way.",
    "The blue skirt needs a hinge across it.",
  )
  tab = open_tab("/")
  other = open_tab("/")

  // Pressing Enter on a button leaves the pointer where it is.
  (player, away, back) = each(
    (tab, ["Hint", "Hint", "Hint", "Hint"][..], "Start over"),
    (other, ["Hint", "Hint", "Hint", "Hint"][..], "Start over"),
    (tab, ["Lamplighter"][..], "First Train"),
  )
  tab.hover(css("li", text: line))
  expect tab.count(css(".lit")) == 1
  for button in away { player.press_in(button, "enter") }
  tab.hover(css("h1"))
  expect tab.count(css(".lit, .dimmed")) == 0
  player.press_in(back, "enter")
  expect tab.is_visible(line) and tab.count(css(".lit, .dimmed")) == 0
}

test "a line that's tapped is picked out until the board is touched" {
  tab = open_tab("/")
  tab.tap(css("li", text: "beans"))
  expect tab.count(css(".lit .sun")) == 1
  tab.finger_down(css("#board"), 60.0, 6.0)
  tab.finger_move(css("#board"), 59.0, 12.0)
  tab.finger_up()
  expect tab.count(css(".lit, .dimmed")) == 0
  tab.tap(css("li", text: "beans"))
  expect tab.count(css(".lit .sun")) == 1
}

test "a basket that's listed can be found on the board from the keyboard" {
  tab = open_tab("/")
  tab.press("right")
  tab.focus("Start over")

  // The first two stops are the choice of list.
  press_all(tab, "tab tab tab")
  expect tab.count(css(".lit .sun")) == 1
}

test "Tab reaches every line, and picks out the same mark as pointing at it does" {
  set_time_limit(120s)
  market = markets[3]
  plan: List<Rigging> = [
    Rigging { center: Point(40, 30), hinge: Hinge(Point(0, 0), 6) },
    Rigging { center: Point(36, 28) },
  ]

  // The plan has faults of every kind.
  found = faults(Scene(market, plan)).keys()
  expect found.any(it => it is :unshaded(_)) and found.any(it => it is :on_track(_))
  expect found.any(it => it is :on_lamppost(_, _)) and found.any(it => it is :clash(_, _))
  expect found.any(it => it is :off_post(_)) and found.any(it => it is :unhinged(_))

  tab = tab_with(market, plan)
  pointed_at = listed_faults(tab).map(line => {
    tab.hover(css("li", text: line))
    lit_mark(tab)
  })

  tab.hover(css("h1"))
  tab.focus("By awning")
  for mark in pointed_at {
    tab.press("tab")
    expect lit_mark(tab) == mark
  }

  tab.focus("Hint")
  expect tab.count(css(".lit, .dimmed")) == 0
}

test "the keys still work from a line, and once that line has gone" {
  tab = open_tab("/")
  press_all(tab, "n n")
  tab.press_in("The green kite is in the train's way.", "up")
  expect tab.is_visible("Nothing collides.") and tab.count(css(".lit, .dimmed")) == 0
  tab.press("down")
  expect tab.count(css(".collision")) == 1 and tab.count(css(".lit, .dimmed")) == 0
}

test "a line isn't left picked out when the list is switched from under it" {
  set_time_limit(120s)
  (tab, other) = (open_tab("/"), open_tab("/"))
  for choice in ["By awning", "By problem"] {
    tab.focus("beans")
    expect tab.count(css(".lit")) == 1
    other.click(choice)
    expect chosen_list(tab) == [choice] and tab.count(css(".lit, .dimmed")) == 0
  }
}

// What each of so many presses of a key picks out.
fn lit_by(tab: BrowserTab, key: Str, presses: Size) -> List<List<Text?>> {
  List.filled_by(presses, _ => {
    tab.press(key)
    wait(200ms)
    if tab.count(css(".lit")) == 0 { [] } else { lit_mark(tab) }
  })
}

fn mark_of(tab: BrowserTab, line: Str) -> List<Text?> {
  tab.hover(css("li", text: line))
  lit_mark(tab)
}

test "Tab picks out the same with the mouse resting on Packed 9999's list as with it off" {
  set_time_limit(120s)
  (choice, rest) = (each("By awning", "By problem"), each("lychees", "By awning"))
  plain = with_list(choice, packed_on(1366, 768))
  plain.hover(css("h1"))

  // From By problem, the first Tab reaches By awning, and then there are 28 lines.
  expected = lit_by(plain, "tab", if choice == "By awning" { 34 } else { 29 })
  if choice == "By awning" {
    expect expected[16] == mark_of(plain, "The green skirt needs a hinge across it.")
    expect expected[17] == []
    expect expected[25]
      == mark_of(plain, "The fixed part of the purple boot doesn't cover its post.")
  }

  tab = with_list(choice, packed_on(1366, 768))
  tab.hover(rest)
  expect lit_by(tab, "tab", expected.size) == expected
  expect mark_of(tab, "longans") == mark_of(plain, "longans")
}

// The list scrolls in its own box in two of these windows, and with the page in the third.
test "wherever the mouse rests, the board picks out just the line that Tab has reached" {
  set_time_limit(120s)
  seed = each(0..6)
  var rng = random.new(seed)
  (width, height) = [(1366, 657), (667, 375), (600, 700)][seed % 3]
  tab = with_list(if seed < 3 { "By awning" } else { "By problem" }, packed_on(width, height))
  lines = listed_faults(tab)
  marks = lines.map(line => mark_of(tab, line))

  tab.focus("By awning")
  pane = tab.bounding_box(css(".findings-pane"))
  (top, bottom) = (max(pane.y, 0.0), min(pane.y + pane.height, F64(height)))
  rest = Vector {
    x: pane.x + 40.0 + 100.0 * rng.float(),
    y: top + (bottom - top) * (0.2 + 0.6 * rng.float()),
  }

  Pointer.mouse.move(tab, rest)

  // N selects an awning, which may scroll the list too.
  for key in List.filled(26, "tab") + ["n", "n", "n"] + List.filled(22, "shift+tab") {
    picked_out = lit_by(tab, key, 1)[0]
    expect picked_out == match tab.texts(css("li button:focus")).first() {
      some(line) => marks[lines.find(line) else panic("that line wasn't listed")]
      none => []
    }
  }
}

test "after Tab, the least use of the mouse or a tap picks out the line that it's on" {
  set_time_limit(120s)
  tab = with_list("By awning", packed_on(1366, 768))
  lychees = mark_of(tab, "lychees")
  box = tab.bounding_box("lychees")
  rest = Vector { x: box.x + 10.0, y: box.y + 5.0 }
  Pointer.mouse.move(tab, rest)
  reached = lit_by(tab, "tab", 2)[1]
  expect reached != [] and reached != lychees
  match each("move", "wheel", "click", "tap") {
    "move" => Pointer.mouse.move(tab, Vector { ..rest, x: rest.x + 1.0 })
    "wheel" => tab.scroll_by("lychees", 0.0, 2.0)
    "click" => {
      tab.pointer_down()
      tab.pointer_up()
    }
    else => tab.tap("lychees")
  }

  expect lit_mark(tab) == lychees
  hold(tab, (1.0, 1.0), (1.0, 1.0))
  expect tab.count(css(".lit")) == 0
}

test "a line that Tab has reached stays picked out while the mouse keeps off the list" {
  tab = open_tab("/")
  tab.focus("By awning")
  reached = lit_by(tab, "tab", 1)[0]
  tab.hover(css("h1"))
  expect lit_mark(tab) == reached
}
