import test_tabs { BrowserTab, css, open_tab }
import ./helpers { corners, fan, fan_at_start, fan_nudged, press_all }

with test_tabs

test "each market keeps its own plan, and a reload comes back to the same one" {
  tab = open_tab("/")
  tab.press("right")
  tab.click("Turn About")
  expect tab.is_disabled("Undo") and tab.is_disabled("Start over")
  tab.reload()
  expect tab.texts(css("h2")) == ["Turn About"]
  tab.click("First Train")
  expect corners(tab, fan) == fan_nudged
}

test "the game goes on when nothing can be saved" {
  tab = open_tab("/")
  tab.set_storage_full(true)
  press_all(tab, "right right left")
  expect corners(tab, fan) == fan_nudged
  press_all(tab, "ctrl+z ctrl+z ctrl+z")
  expect corners(tab, fan) == fan_at_start
}

test "a saved plan that doesn't fit is passed over" {
  saved = each(
    `{"plans": {"First Train": [{"center": {"x": 1, "y": 1}}]}}`,
    `{"plans": {"First Train": [{"center": {"x": 9999999999, "y": 1}}]}}`,
    `{"last_played": "Gone"}`,
    "nonsense",
  )
  tab = open_tab("/")
  tab.store(:local, "awnings", saved)
  tab.reload()
  expect corners(tab, fan) == fan_at_start
}

test "a saved plan of the right size is passed over if a number in it is out of range" {
  rest = `{"center": {"x": 34, "y": 38}}, {"center": {"x": 60, "y": 9}}`
  (first, is_used) = each(
    (`{"center": {"x": 72, "y": 48}, "turns": 3}`, true),
    (`{"center": {"x": 73, "y": 48}}`, false),
    (`{"center": {"x": 1, "y": 1}, "turns": 4}`, false),
    (`{"center": {"x": 1, "y": 1}, "hinge": {"pivot": {"x": 11, "y": 0}, "heading": 23}}`, true),
    (`{"center": {"x": 1, "y": 1}, "hinge": {"pivot": {"x": 12, "y": 0}, "heading": 0}}`, false),
    (`{"center": {"x": 1, "y": 1}, "hinge": {"pivot": {"x": 0, "y": 0}, "heading": 24}}`, false),
  )
  tab = open_tab("/")
  tab.store(:local, "awnings", `{"plans": {"First Train": [` + "{first}, {rest}" + `]}}`)
  tab.reload()
  expect tab.is_disabled("Start over") != is_used
  expect (corners(tab, fan) == fan_at_start) != is_used
}

test "a number out of range in one market's plan doesn't lose the cleared markets" {
  tab = open_tab("/")
  off_board = `[{"center": {"x": 73, "y": 1}}, {"center": {"x": 1, "y": 1}}]`
  tab.store(
    :local,
    "awnings",
    `{"cleared": ["Turn About"], "plans": {"Lamplighter": ` + off_board + "}}",
  )
  tab.reload()
  expect tab.texts(css(".station.cleared")) == ["2"]
}

const full_save =
  `{"last_played": "Turn About", "cleared": ["First Train", "Elbow Room"], "plans": {`
    + `"First Train": [{"center": {"x": 11, "y": 12}, "turns": 1}, {"center": {"x": 13, "y": 14}}, `
    + `{"center": {"x": 15, "y": 16}, "hinge": {"pivot": {"x": 2, "y": 3}, "heading": 19}}], `
    + `"Lamplighter": [{"center": {"x": 21, "y": 22}}, {"center": {"x": 23, "y": 24}}]}}`

const all_parts: List<Text> = ["cleared 1", "cleared 5", "last played", "plan 1", "plan 4"]

// The parts of `full_save` that the page shows, found by visiting each market that has a plan.
fn parts_kept(tab: BrowserTab) -> List<Text> {
  var kept = tab.texts(css(".station.cleared")).map(number => "cleared {number}")
  if tab.texts(css("h2")) == ["Turn About"] { kept.push("last played") }
  for number in ["1", "4"] {
    tab.click(css(".station", text: number))
    if not tab.is_disabled("Start over") { kept.push("plan {number}") }
  }

  kept
}

test "a part of the save that can't be read costs only that part, even after the next save" {
  set_time_limit(120s)
  (value, part) = each(
    (`"Turn About"`, "last played"),
    (`"Elbow Room"`, "cleared 5"),
    (`{"x": 13, "y": 14}`, "plan 1"),
    ("19", "plan 1"),
    ("21", "plan 4"),
  )
  damaged = full_save.replace(value, each("-99", "true", "[0.5]"))
  others = all_parts.filter(it => it != part)

  tab = open_tab("/")
  tab.store(:local, "awnings", damaged)
  tab.reload()
  expect parts_kept(tab) == others

  // Visiting the markets has saved which was played last.
  tab.reload()
  expect parts_kept(tab) == others.filter(it => it != "last played")
  expect tab.stored_keys(:local).any(key => tab.stored(:local, key) == damaged)
}
