import ./rules/generated { Turns }
import ./rules/markets { markets }
import ./rules/scene { Scene }

type Step = Int where -6 <= it <= 6
type AwningNumber = Int where 0 <= it < 6

// The awnings are heaped round the middle of the market, so nearly every place is under several.
test "a stroke that stays on the awning that a press picks goes to that awning" (
  heap: [(Step, Step, Turns); 6],
  selected: AwningNumber,
  start: (Step, Step),
  along: Heading,
) {
  market = markets[7]
  plan = heap.map(((x, y, turns)) => Rigging { center: Point(36 + x, 24 + y), turns })
  shapes = Scene(market, plan).canopies.map(canopy => canopy.open)

  // The stroke is a little off the grid, so that it doesn't run along a hem.
  from = Vector { x: 36.013 + F64(start.0), y: 24.007 + F64(start.1) }
  to = from.plus(outline.direction(along).times(shortest_stroke + 0.5))
  picked = awning_at(shapes, selected, from) else return

  // A panel is convex, so a stroke with both ends on it doesn't leave it.
  panels = shapes[picked].parts.map(part => Shape.of(part))
  if panels.any(panel => outline.is_over(panel, from) and outline.is_over(panel, to)) {
    expect Drag { grip: :pen(picked), from, to }.change(market, plan)?.awning == picked
  }
}
