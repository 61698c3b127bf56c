// The awnings, their hinges and their posts.
import ../geometry/outline
import ../geometry/shape { Shape }
import ../names
import ../rules/canopy { Canopy }
import ../rules/market { Market }
import ../rules/rigging { Rigging }
import ../rules/scene { Scene }

pub view Awning(
  index: Size,
  rigging: Rigging,
  canopy: Canopy,
  is_selected: Bool,
  is_folded: Bool,
  is_outlined: Bool,
) {
  <g
    class="awning tint-{names.color_of(index).name}"
    class.selected={is_selected}
    class.folded={is_folded}
    class.outlined={is_outlined}
  >
    <defs>
      <pattern
        id="stripes-{index}"
        width="3"
        height="3"
        patternUnits="userSpaceOnUse"
        patternTransform="translate({rigging.center.x} {rigging.center.y}) rotate({rigging.turns * 90})"
      >
        <rect class="cream" width="3" height="3"/>
        <rect class="stripe" x="0.65" width="1.7" height="3"/>
      </pattern>
      <clipPath id="cloth-{index}"><path d={outline.path(canopy.open)}/></clipPath>
    </defs>
    <g class="fixed"><Cloth index={index} shape={canopy.fixed}/></g>
    if rigging.hinge is some(hinge) and rigging.pivot() is some(pivot) {
      angle = outline.degrees(hinge.heading)
      onto_hinge = "translate({pivot.x} {pivot.y}) rotate({angle})"
      // The style sheet flips the flap top to bottom, in a frame whose x axis is the hinge.
      <g transform={onto_hinge}>
        <g class="flap">
          <g transform="rotate({-angle}) translate({-pivot.x} {-pivot.y})">
            <Cloth index={index} shape={canopy.flap}/>
            <path class="lining" d={outline.path(canopy.flap)}/>
          </g>
        </g>
      </g>
      <g class="landing">
        <path class="area" d={outline.path(canopy.folded_flap)}/>
        <path class="edge" d={outline.hem(canopy.folded_flap)}/>
      </g>
      <g clip-path="url(#cloth-{index})">
        <path class="hinge" transform={onto_hinge} d="M-30 0H30"/>
        <path class="knuckles" transform={onto_hinge} d="M-30 0H30"/>
      </g>
    }
  </g>
}

view Cloth(index: Size, shape: Shape) {
  <path class="cloth" fill="url(#stripes-{index})" d={outline.path(shape)}/>
  <path class="hem" d={outline.hem(shape)}/>
}

// A post's cap shows through the cloth, the marks and the handles, so that it's clear whose it is.
pub view Posts(market: Market, scene: Scene) {
  for i, awning in market.awnings key i {
    <g class="tint-{names.color_of(i).name}">
      <title>"the post of the {names.awning_name(market, i)}"</title>
      <path class="post" d={outline.path(scene.posts[i])}/>
      <circle class="finial" cx={awning.post.x} cy={awning.post.y} r="0.42"/>
    </g>
  }
}
