// Awnings and the Train, a puzzle about folding a market out of a railway's way.
import widgets/tooltips
import ./board { Board }
import ./game
import ./keys
import ./report { Report }
import ./toolbar { Toolbar }

view Page() {
  <div class="page" on.keydown={keys.press(event)}>
    <header>
      <h1>"Awnings " <em>"and the"</em> " Train"</h1>
    </header>
    <main>
      <div class="briefing">
        <h2>{game.market.name}</h2>
        <p>{game.market.tip}</p>
      </div>
      <div class="stage"><Board/><Toolbar/></div>
      <div class="findings-pane"><Report/></div>
    </main>
    <tooltips.Tooltips/>
  </div>
}
