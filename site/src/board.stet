// The market as it's seen from above.
import ./game
import ./picture/awnings { Awning, Posts }
import ./picture/ground { Ground, Lampposts }
import ./picture/marks { Marks }
import ./rules/rigging { market_height, market_width }

pub view Board() {
  <svg
    id="board"
    viewBox="0 0 {market_width} {market_height}"
    role="img"
    aria-label="The market from above"
  >
    <Ground market={game.market} scene={game.scene}/>
    for i, canopy in game.scene.canopies key i {
      <Awning
        index={i}
        rigging={game.plan[i]}
        canopy={canopy}
        is_selected={false}
        is_folded={false}
      />
    }
    <Posts market={game.market} scene={game.scene}/>
    <Lampposts market={game.market} scene={game.scene}/>
    <Marks market={game.market} scene={game.scene} faults={game.faults} spotlight={game.spotlight}/>
  </svg>
}
