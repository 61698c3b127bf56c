// What the pointer takes hold of.
import ../geometry/outline { Vector }
import ../gesture { handle_radius, knob_distance, slider_reach, swell }
import ../names
import ../rules/market { Market }
import ../rules/rigging { Rigging }

pub view Handles(market: Market, awning: Size, rigging: Rigging) {
  hinge = rigging.hinge else return
  pivot = Vector.of(rigging.pivot() else return)
  reach = slider_reach + swell(market, pivot)

  <g
    class="handles tint-{names.color_of(awning).name}"
    transform="translate({pivot.x} {pivot.y}) rotate({outline.degrees(hinge.heading)})"
  >
    <path class="bar" d="M{-knob_distance} 0H{knob_distance}"/>
    <g class="slider">
      <rect
        x={-reach}
        y={-handle_radius}
        width={2.0 * reach}
        height={2.0 * handle_radius}
        rx="0.5"
      />
      <path d="M-0.6 -0.3H0.6M-0.6 0.3H0.6"/>
    </g>
    for i, end in [-knob_distance, knob_distance] key i {
      knob = pivot.plus(outline.direction(hinge.heading).times(end))
      <circle class="knob" cx={end} r={handle_radius + swell(market, knob)}/>
    }
  </g>
}

// The line that's being drawn, before it snaps to the grid.
pub view Stroke(from: Vector, to: Vector) {
  <line class="stroke" x1={from.x} y1={from.y} x2={to.x} y2={to.y}/>
}
