// A market with its awnings up, as the shapes that are both judged and drawn.
import ../geometry/grid { Point }
import ../geometry/region { is_in_octagon, octagon }
import ../geometry/shape { Shape, contains }
import ../geometry/side { Spot }
import ./canopy { Canopy }
import ./market { Market, basket_width, hangs_as_planned, lamppost_width, post_width }
import ./rigging { Rigging }

// `shade` is all that the awnings cover while they're open.
pub type Scene {
  pub readonly track: Shape,
  pub readonly baskets: List<Shape>,
  pub readonly lampposts: List<Shape>,
  pub readonly posts: List<Shape>,
  pub readonly canopies: List<Canopy>,
  pub readonly shade: Shape,
}
  claim @canopies.size == @posts.size
  claim @shade.parts == @canopies.flat_map(canopy => canopy.open.parts)

// The plan has a rigging for each of the market's awnings.
pub fn Scene.new(market: Market, plan: [Rigging]) -> Scene {
  require plan.size == market.awnings.size

  // Each awning is as the player has rigged it.
  claim result.canopies.size == market.awnings.size
  claim every i, canopy in result.canopies { hangs_as_planned(canopy, market.awnings[i], plan[i]) }

  // Everything else is where the market has it.
  claim result.track == market.track.ground()
  claim are_octagons(result.baskets, market.baskets, 4)
  claim are_octagons(result.lampposts, market.lampposts, 3)
  claim are_octagons(result.posts, market.awnings.map(awning => awning.post), 2)

  canopies = List.filled_by(plan.size, i => market.awnings[i].rigged(plan[i]))
  Scene {
    track: market.track.ground(),
    baskets: market.baskets.map(center => Shape.of(octagon(center, basket_width))),
    lampposts: market.lampposts.map(center => Shape.of(octagon(center, lamppost_width))),
    posts: market.awnings.map(awning => Shape.of(octagon(awning.post, post_width))),
    shade: Shape(canopies.flat_map(canopy => canopy.open.parts)),
    canopies,
  }
}

spec fn are_octagons(shapes: [Shape], centers: [Point], width: Int) -> Bool {
  shapes.size == centers.size and every i, shape in shapes {
    every spot: Spot {
      contains(shape, spot) == is_in_octagon(centers[i], width, spot)
    }
  }
}
