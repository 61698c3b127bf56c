import test_tabs { BrowserTab, css, open_tab }
import ../helpers { corners, fan, fan_at_start, press_all, shows, silent_tab }

with test_tabs

test "an awning is drawn in two parts, with an outline where its flap will land" {
  tab = open_tab("/")

  // The red fan's hinge runs along y = 18.
  expect corners(tab, fan) == fan_at_start
  expect corners(tab, ".tint-red .flap .cloth") == ["15 26", "20 18", "20 21", "5 18"]
  expect corners(tab, ".tint-red .landing .area") == ["15 10", "20 15", "20 18", "5 18"]
  expect tab.count(css(".flap")) == 1
}

test "the flap that's seen to fold lands exactly on the outline that's judged" {
  tab = open_tab("/")
  tab.set_reduced_motion(true)

  // A mirror at 45° takes an upright box to another, so the two can be compared.
  press_all(tab, "h r r r r r r")
  landing = tab.bounding_box(css(".tint-red .landing .area"))
  expect not tab.bounding_box(css(".tint-red .lining")).y.is_near(landing.y, 5.0)
  tab.click("Folded")
  flap = tab.bounding_box(css(".tint-red .lining"))
  expect flap.x.is_near(landing.x, 0.5) and flap.width.is_near(landing.width, 0.5)
  expect flap.y.is_near(landing.y, 0.5) and flap.height.is_near(landing.height, 0.5)
}

// At 45°, as above, a hinge's true angle and its even share of a turn happen to be the same.
test "a flap is flipped about its hinge's true angle" {
  (keys, angle) = each(("r r", "14.03"), ("e e e", "158.19"))
  tab = open_tab("/")
  press_all(tab, "h {keys}")
  onto_hinge = "[transform^=\"translate(12 18) rotate({angle}\"]"
  and_back = "[transform^=\"rotate(-{angle}\"][transform$=\"translate(-12 -18)\"]"
  expect tab.count(css("{onto_hinge} > .flap > {and_back} > .cloth")) == 1
  expect tab.count(css(".hinge{onto_hinge}")) == 1
}

fn shows_outline(tab: BrowserTab) -> Bool { shows(tab, ".tint-red.outlined .landing") }

test "the red fan's dashed outline shows once the train has stopped beside it" {
  tab = silent_tab("/")
  press_all(tab, "t t")
  expect tab.count(css(".folded.tint-red")) == 1 and shows_outline(tab)
}

test "the outline shows, except while the train runs, after a clear and in the folded view" {
  (hints, keys, is_shown) = each(
    (0, "a", true),
    (0, "f", false),
    (0, "f f", true),
    (0, "t", false),
    (0, "t t", true),
    (0, "f t t", true),
    (0, "t t f", false),
    (0, "t t t", false),
    (2, "t t", true),
    (3, "t t", true),
    (4, "t t", false),
    (4, "t t up", true),
    (4, "up t t", true),
  )
  tab = silent_tab("/")
  for _ in 0..hints { tab.click("Hint") }
  press_all(tab, keys)
  expect shows_outline(tab) == is_shown
}
