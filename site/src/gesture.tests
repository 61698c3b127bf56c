import test_tabs { css, open_tab }
import ./helpers { corners, drag, kite, kite_at_start, kite_nose, listed_faults }
import ./rules/generated { Turns }
import ./rules/markets { markets }
import ./rules/scene { Scene }

type Step = Int where -6 <= it <= 6
type AwningNumber = Int where 0 <= it < 6

// The awnings are heaped round the middle of the market, so nearly every place is under several.
test "a stroke that stays on the awning that a press picks goes to that awning" (
  heap: [(Step, Step, Turns); 6],
  selected: AwningNumber,
  start: (Step, Step),
  along: Heading,
) {
  market = markets[7]
  plan = heap.map(((x, y, turns)) => Rigging { center: Point(36 + x, 24 + y), turns })
  shapes = Scene(market, plan).canopies.map(canopy => canopy.open)

  // The stroke is a little off the grid, so that it doesn't run along a hem.
  from = Vector { x: 36.013 + F64(start.0), y: 24.007 + F64(start.1) }
  to = from.plus(outline.direction(along).times(shortest_stroke + 0.5))
  picked = awning_at(shapes, selected, from) else return

  // A panel is convex, so a stroke with both ends on it doesn't leave it.
  panels = shapes[picked].parts.map(part => Shape.of(part))
  if panels.any(panel => outline.is_over(panel, from) and outline.is_over(panel, to)) {
    expect Drag { grip: :pen(picked), from, to }.change(market, plan)?.awning == picked
  }
}

test "an awning that's dragged off the board stays within reach" with test_tabs {
  tab = open_tab("/")
  drag(tab, (60.0, 6.0), (95.0, 6.0))
  expect corners(tab, kite) == ["64 6", "72 0", "72 20", "80 6"]
}

test "a hinge slides by its middle, and tilts by a knob" with test_tabs {
  tab = open_tab("/")

  // The red fan's pivot is at (12, 18).
  drag(tab, (12.0, 18.0), (12.0, 20.0))
  expect listed_faults(tab).has("The red fan is in the train's way.")
  drag(tab, (19.0, 20.0), (12.2, 10.0))
  expect corners(tab, ".tint-red .flap .cloth") == ["12 23.6", "12 8.4", "5 14", "5 18"]
  expect corners(tab, ".tint-red .landing .area") == ["12 23.6", "12 8.4", "19 14", "19 18"]
}

test "a click, a twitch or a stroke on bare ground draws no hinge" with test_tabs {
  tab = open_tab("/")
  drag(tab, (30.0, 5.0), (30.0, 5.0))
  drag(tab, (51.5, 6.0), (53.5, 6.0))
  drag(tab, (25.0, 5.0), (45.0, 10.0))
  expect tab.count(css(".flap")) == 1 and corners(tab, kite) == kite_at_start
}

test "with the hinge tool, a stroke may start on the cloth" with test_tabs {
  tab = open_tab("/")
  tab.click("Hinge")
  drag(tab, (56.0, 9.0), (64.0, 9.0))
  expect corners(tab, ".tint-green .flap .cloth") == kite_nose
}

test "a hinge is drawn on the open cloth, even where the flap is folded away" with test_tabs {
  tab = open_tab("/")
  tab.click("Folded")
  drag(tab, (8.0, 23.0), (22.0, 23.0))
  expect corners(tab, ".tint-red .flap .cloth") == ["11.25 23", "15 26", "18 23"]
}

test "a stroke hinges only the awning that it crosses most" with test_tabs {
  tab = open_tab("/")
  drag(tab, (1.0, 7.0), (71.0, 7.0))
  expect tab.count(css(".tint-green.selected .flap")) == 1
  expect corners(tab, ".tint-red .flap .cloth") == ["15 26", "20 18", "20 21", "5 18"]
}

test "a stroke where two awnings overlap hinges the selected one" with test_tabs {
  tab = open_tab("/")
  drag(tab, (60.0, 6.0), (34.0, 35.0))
  tab.click("Hinge")
  expect tab.has_text(css(".guidance"), "Draw a line across the green kite")
  drag(tab, (30.0, 36.0), (38.0, 36.0))
  expect tab.count(css(".tint-green .flap")) == 1 and tab.count(css(".tint-blue .flap")) == 0
}

test "a stroke that crosses two awnings equally goes to the one on top, if neither is selected"
    with test_tabs {
  tab = open_tab("/")

  // That puts the red fan under the blue skirt, with their right edges together.
  drag(tab, (13.0, 12.0), (34.0, 34.0))
  tab.click("Select the green kite")
  drag(tab, (48.0, 38.0), (36.0, 38.0))
  expect tab.count(css(`.tint-blue.selected .hinge[transform="translate(34 38) rotate(0)"]`)) == 1
  expect tab.count(css(`.tint-red .hinge[transform="translate(33 40) rotate(0)"]`)) == 1
}
