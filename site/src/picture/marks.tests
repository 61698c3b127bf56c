// A test can't read the screen's pixels, so the colors come from the style sheets.
const page_styles: Str = embed "../../style.css"
const mark_styles: Str = embed "marks.css"

// The red, green and blue of the first color in a selector's rule.
fn color_of(styles: Str, selector: Str) -> List<F64> {
  rule = styles.cut_text("\n{selector} \{").1 else panic("there's no such rule")
  digits = rule.cut('#').1 else panic("the rule has no color")
  [0, 2, 4].map(at => F64(digits[at..at + 2].parse_digits(16) else panic("that's no color")))
}

// Black and white are 442 apart.
fn are_unlike(first: [F64], second: [F64]) -> Bool {
  (first[0] - second[0]).hypot(first[1] - second[1]).hypot(first[2] - second[2]) > 100.0
}

test "a collision isn't the color of the red awning" {
  expect are_unlike(color_of(mark_styles, ".hazard-ground"), color_of(page_styles, ".tint-red"))
}
