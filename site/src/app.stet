// Awnings and the Train, a puzzle about folding a market out of a railway's way.
import ./picture/awnings { Awning, Posts }
import ./picture/ground { Ground, Lampposts }
import ./rules/markets { markets }
import ./rules/rigging { market_height, market_width }
import ./rules/scene { Scene }

view Page() {
  live market = markets[0]
  live scene = Scene(@market, @market.starting_plan())

  <main>
    <h1>"Awnings and the Train"</h1>
    <svg id="board" viewBox="0 0 {market_width} {market_height}" role="img" aria-label="The market">
      <Ground market={@market} scene={@scene}/>
      for i, rigging in @market.starting_plan() key i {
        <Awning
          index={i}
          rigging={rigging}
          canopy={@scene.canopies[i]}
          is_selected={false}
          is_folded={false}
        />
      }
      <Posts market={@market} scene={@scene}/>
      <Lampposts market={@market} scene={@scene}/>
    </svg>
  </main>
}
