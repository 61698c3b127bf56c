// The parts of the market that never move.
import math { tau }
import ../geometry/grid { Point }
import ../geometry/outline
import ../geometry/shape { Shape }
import ../names { Produce }
import ../rules/market { Market, Track }
import ../rules/rigging { market_height, market_width }
import ../rules/scene { Scene }
import ../stalls { Owners }

pub view Ground(market: Market, scene: Scene) {
  live keepers = stalls.keepers(market)

  <defs>
    <pattern id="paving" width="8" height="4" patternUnits="userSpaceOnUse">
      <rect class="slab pale" width="4" height="2"/>
      <rect class="slab dim" x="2" y="2" width="4" height="2"/>
      <path class="joints" d="M0 0H8M0 2H8M0 4H8M0 0V2M4 0V2M8 0V2M2 2V4M6 2V4"/>
    </pattern>
    <pattern id="gravel" width="2.3" height="1.9" patternUnits="userSpaceOnUse">
      <path class="stones" d="M.3 .4h.1M1.3 .2h.05M1.9 .9h.1M.8 1.1h.05M.2 1.6h.1M1.5 1.6h.1"/>
    </pattern>
  </defs>
  <rect class="pavement" width={market_width} height={market_height}/>
  <rect fill="url(#paving)" width={market_width} height={market_height}/>
  <Railway track={market.track} ground={scene.track}/>
  for i, center in market.baskets key i {
    <Basket
      center={center}
      rim={scene.baskets[i]}
      produce={names.produce_in(market, i)}
      keepers={@keepers[i]}
    />
  }
}

// Puts the origin on the middle of the track, with x running along it.
pub fn along(track: Track) -> Text {
  "translate({track.through.x} {track.through.y}) rotate({outline.degrees(track.heading)})"
}

view Railway(track: Track, ground: Shape) {
  live bed = outline.path(ground)

  <path class="ballast" d={@bed}/>
  <path fill="url(#gravel)" d={@bed}/>
  <g transform={along(track)}>
    <path class="sleepers" d="M-50 0H50"/>
    <path class="rail-feet" d="M-50 -2.9H50M-50 2.9H50"/>
    <path class="rails" d="M-50 -2.9H50M-50 2.9H50"/>
  </g>
  <path class="limit" d={@bed}/>
}

// The rim is woven in the color of the awning that the basket is meant for.
view Basket(center: Point, rim: Shape, produce: Produce, keepers: Owners) {
  <g class="basket" data-produce={produce.name}>
    <title>{produce.name}</title>
    <path class="wicker tint-{names.color_of(keepers.first).name}" d={outline.path(rim)}/>
    <g
      transform="translate({center.x} {center.y}) rotate({center.x * 37 + center.y * 11})"
      fill={produce.color}
      stroke={produce.accent}
    >
      <circle
        class="weave tint-{names.color_of(keepers.second).name}"
        class.shared={keepers.is_shared()}
        r="1.78"
      />
      <circle class="hollow" r="1.55"/>
      match produce.heap {
        :large => <Ring count={3} distance={0.78} size={0.8}/>
        :medium => {
          <Ring count={6} distance={1.05} size={0.53}/>
          <Ring count={1} distance={0.0} size={0.56}/>
        }
        :small => {
          <Ring count={10} distance={1.2} size={0.37}/>
          <Ring count={4} distance={0.5} size={0.38}/>
        }
        :long => {
          for row in -2..=2 {
            <ellipse class="fruit" cy={F64(row) * 0.56} rx={1.5 - F64(row * row) * 0.13} ry="0.32"/>
          }
        }
      }
    </g>
  </g>
}

view Ring(count: Int, distance: F64, size: F64) {
  for i in 0..count {
    angle = tau * F64(i) / F64(count)
    (x, y) = (distance * angle.cos(), distance * angle.sin())
    <circle class="fruit" cx={x} cy={y} r={size}/>
    <circle class="stalk" cx={x + size * 0.2} cy={y} r={size * 0.1}/>
  }
}

// These stand above the awnings, so they're drawn after them.
pub view Lampposts(market: Market, scene: Scene) {
  for i, center in market.lampposts key i {
    <g class="lamppost">
      <title>"lamppost {names.lamppost_letter(i)}"</title>
      <path class="iron" d={outline.path(scene.lampposts[i])}/>
      <circle class="lantern" cx={center.x} cy={center.y} r="1"/>
      <text x={center.x} y={center.y} dy="0.46">{names.lamppost_letter(i)}</text>
    </g>
  }
}
