// Shows each fault on the ground where it is.
import ../geometry/outline
import ../rules/inspection { Fault }
import ../rules/market { Market }
import ../rules/scene { Scene }

// A ring is too large to be hidden by a post, or by a knob that's at one.
const least_ring = 2.1

pub view Marks(market: Market, scene: Scene, faults: Set<Fault>, spotlight: Fault?) {
  <defs>
    // These are checks, since any stripes would look like cloth.
    <pattern
      id="hazard"
      width="1.1"
      height="1.1"
      patternUnits="userSpaceOnUse"
      patternTransform="rotate(45)"
    >
      <rect class="hazard-ground" width="1.1" height="1.1"/>
      <rect class="hazard-check" width="0.55" height="0.55"/>
    </pattern>
  </defs>
  for fault in faults key fault {
    ground = inspection.evidence(scene, fault)
    <g
      class="mark"
      class.lit={spotlight == fault}
      class.dimmed={spotlight is some(lit) and lit != fault}
    >
      match fault {
        :unshaded(basket) => {
          center = market.baskets[basket]
          <path class="sunlight" d={outline.path(ground)}/>
          <g
            class="sun"
            transform="translate({F64(center.x) + 1.5} {F64(center.y) - 1.5}) scale(0.85)"
          >
            <circle class="halo" r="1.05"/>
            <circle class="rays" r="0.72"/>
            <circle class="disk" r="0.42"/>
          </g>
        }
        :off_post(awning) => {
          post = market.awnings[awning].post
          <circle class="ring" cx={post.x} cy={post.y} r={least_ring}/>
        }
        :unhinged(_) => <path class="whole" d={outline.path(ground)}/>
        :on_track(_) | :on_lamppost(_, _) | :clash(_, _) => {
          <path class="collision" fill="url(#hazard)" d={outline.path(ground)}/>
          // A ring finds even a sliver that's too thin to see.
          if outline.extent(ground) is some((middle, radius)) and radius < 2.2 {
            <circle class="ring" cx={middle.x} cy={middle.y} r={max(radius + 0.9, least_ring)}/>
          }
        }
      }
    </g>
  }
}
