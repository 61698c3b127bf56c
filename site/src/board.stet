// The market as it's seen from above.
import ./game
import ./picture/awnings { Awning, Posts }
import ./picture/ground { Ground, Lampposts }
import ./picture/handles { Handles, Stroke }
import ./picture/marks { Marks }
import ./picture/shoppers { Shoppers }
import ./picture/train { Train }
import ./press
import ./ride
import ./rules/rigging { market_height, market_width }
import ./show
import ./spotlight

pub view Board() {
  <svg
    id="board"
    viewBox="0 0 {market_width} {market_height}"
    role="img"
    aria-label="The market from above"
    class.drawing={game.tool == :hinge}
    class.on-show={show.is_on}
    on.pointerdown={press.begin(event)}
    on.pointermove={press.follow(event)}
    on.pointerup={press.end(event, is_canceled: false)}
    on.pointercancel={press.end(event, is_canceled: true)}
  >
    <Ground market={game.market} scene={game.scene}/>
    <Shoppers key={game.stop} market={game.market} nose={ride.nose}/>
    if ride.nose is some(nose) { <Train track={game.market.track} nose={nose}/> }
    for i, canopy in game.scene.canopies key i {
      <Awning
        index={i}
        rigging={game.plan[i]}
        canopy={canopy}
        is_selected={i == game.selected}
        is_folded={show.is_folded(i)}
        is_outlined={not game.shows_folded}
      />
    }
    <Marks market={game.market} scene={game.scene} faults={game.faults} spotlight={spotlight.lit}/>
    <Lampposts market={game.market} scene={game.scene}/>
    if not show.is_on {
      <Handles market={game.market} awning={game.selected} rigging={game.plan[game.selected]}/>
    }
    <Posts market={game.market} scene={game.scene}/>
    if game.drag is some(drag) and drag.grip is :pen(_) { <Stroke from={drag.from} to={drag.to}/> }
  </svg>
}
