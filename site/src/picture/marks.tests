import test_tabs { css, open_tab }
import ../helpers { corners, listed_faults, press_all, solve_by_hints }
import ../names { Color }

with test_tabs

// A test can't read the screen's pixels, so the colors come from the style sheets.
const page_styles: Str = embed "../../style.css"
const awning_styles: Str = embed "awnings.css"
const mark_styles: Str = embed "marks.css"

// The red, green and blue of the first color in a selector's rule.
fn color_of(styles: Str, selector: Str) -> List<F64> {
  rule = styles.cut_text("{selector} \{").1 else panic("there's no such rule")
  digits = rule.cut('#').1 else panic("the rule has no color")
  [0, 2, 4].map(at => F64(digits[at..at + 2].parse_digits(16) else panic("that's no color")))
}

// Black and white are 442 apart.
fn are_unlike(first: [F64], second: [F64]) -> Bool {
  (first[0] - second[0]).hypot(first[1] - second[1]).hypot(first[2] - second[2]) > 100.0
}

test "a collision isn't the color of the red awning" {
  expect are_unlike(color_of(mark_styles, ".hazard-ground"), color_of(page_styles, ".tint-red"))
}

test "a collision is drawn in checks, and in no color of any awning's stripes" {
  tab = open_tab("/")
  expect tab.attribute(css(".collision"), "fill") == "url(#hazard)"
  stripes = Color.all.map(color => color_of(page_styles, ".tint-{color.name}"))
    + [color_of(awning_styles, ".cream")]

  // The pattern is a ground with shapes on it. One that ran right across it would make a stripe.
  parts = tab.count(css("#hazard > *"))
  expect parts > 1
  for number in 1..=parts {
    part = css("#hazard > :nth-child({number})")
    color = color_of(mark_styles, ".{tab.attribute(part, "class") else ""}")
    expect stripes.all(stripe => are_unlike(color, stripe))
    for side in ["width", "height"] {
      expect (tab.attribute(part, side) == tab.attribute(css("#hazard"), side)) == (number == 1)
    }
  }
}

test "a collision with a lamppost has one red ring round it" {
  tab = open_tab("/")
  tab.click("Turn About")
  solve_by_hints(tab)
  tab.click("Select the blue sail")
  tab.press("left")
  expect listed_faults(tab) == ["The blue sail hits lamppost A."] and tab.count(css(".ring")) == 1
  ring = ["cx", "cy", "r"].filter_map(name => tab.attribute(css(".ring"), name)?.to_float())
  expect (ring[0] - 30.2).hypot(ring[1] - 10.4) <= 0.1 and 2.4 <= ring[2] <= 2.5
}

test "an awning that's slid off its post is listed, and the post is ringed" {
  tab = open_tab("/")
  press_all(tab, "n n up n right right right")
  expect listed_faults(tab).has("The fixed part of the red fan doesn't cover its post.")
  expect (tab.attribute(css(".ring"), "cx"), tab.attribute(css(".ring"), "cy"))
    == (some("15"), some("9"))
}

test "only the part of a basket that's in the sun is lit" {
  tab = open_tab("/")
  solve_by_hints(tab)

  // That brings the red fan's right edge to x = 19, across the lychees at (18, 14).
  tab.click("Select the red fan")
  tab.press("left")
  expect listed_faults(tab) == ["lychees"]
  expect corners(tab, ".sunlight") == ["19 12.2", "19 15.8", "20 13.2", "20 14.8"]
}
