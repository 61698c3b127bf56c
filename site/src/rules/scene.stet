// A market with its awnings up, as the shapes that are both judged and drawn.
import ../geometry/region { octagon }
import ../geometry/shape { Shape }
import ./canopy { Canopy }
import ./market { Market, basket_width, lamppost_width, post_width }
import ./rigging { Rigging }

// `shade` is all that the awnings cover while they're open.
pub type Scene {
  pub readonly track: Shape,
  pub readonly baskets: List<Shape>,
  pub readonly lampposts: List<Shape>,
  pub readonly posts: List<Shape>,
  pub readonly canopies: List<Canopy>,
  pub readonly shade: Shape,
}
  claim @canopies.size == @posts.size
  claim @shade.parts == @canopies.flat_map(canopy => canopy.open.parts)

// The plan has a rigging for each of the market's awnings.
pub fn Scene.new(market: Market, plan: [Rigging]) -> Scene {
  require plan.size == market.awnings.size
  claim result.baskets.size == market.baskets.size
  claim result.lampposts.size == market.lampposts.size
  claim result.canopies.size == market.awnings.size

  canopies = List.filled_by(plan.size, i => market.awnings[i].rigged(plan[i]))
  Scene {
    track: market.track.ground(),
    baskets: market.baskets.map(center => Shape.of(octagon(center, basket_width))),
    lampposts: market.lampposts.map(center => Shape.of(octagon(center, lamppost_width))),
    posts: market.awnings.map(awning => Shape.of(octagon(awning.post, post_width))),
    shade: Shape(canopies.flat_map(canopy => canopy.open.parts)),
    canopies,
  }
}
