// Awnings and the Train, a puzzle about folding a market out of a railway's way.
import icons { Icon }
import widgets/tooltips
import ./board { Board }
import ./game
import ./keys
import ./progress
import ./report { Report }
import ./rules/markets { markets }
import ./toolbar { Toolbar }

view Page() {
  <div class="page" on.keydown={keys.press(event)}>
    <header>
      <h1>"Awnings " <em>"and the"</em> " Train"</h1>
      <Stations/>
    </header>
    <main>
      <div class="briefing">
        <h2>{game.market.name}</h2>
        <p>{game.market.tip}</p>
      </div>
      <div class="stage"><Board/><Toolbar/></div>
      <div class="dispatch">
        <div class="aids">
          <button disabled={game.faults.is_empty()} on.click={game.give_hint()}>
            <Icon name={icons.lightbulb}/>"Hint"
          </button>
          <button disabled={game.plan == game.market.starting_plan()} on.click={game.start_over()}>
            <Icon name={icons.eraser}/>"Start over"
          </button>
        </div>
      </div>
      <div class="findings-pane"><Report/></div>
    </main>
    <tooltips.Tooltips/>
  </div>
}

// The markets, drawn as stops along a line.
view Stations() {
  <nav aria-label="Markets">
    for i, market in markets key i {
      is_cleared = progress.is_cleared(market)
      <button
        class="plain station"
        class.cleared={is_cleared}
        aria-label={if is_cleared { "{market.name}, cleared" } else { market.name }}
        aria-current={i == game.market_index}
        data-tip={market.name}
        on.click={game.open_market(i)}
      >
        "{i + 1}"
      </button>
    }
  </nav>
}
