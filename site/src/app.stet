// Awnings and the Train, a puzzle about folding a market out of a railway's way.
import icons { Icon }
import widgets/toasts
import widgets/tooltips
import ./board { Board }
import ./branch/ledger { Ledger }
import ./branch_line { BranchLine }
import ./dispatch { Dispatch, Verdict }
import ./foot { Foot }
import ./game
import ./help { Help }
import ./hints
import ./keys
import ./progress
import ./report { Report }
import ./rules/markets { markets }
import ./sound { SoundSwitch }
import ./toolbar { Toolbar }

// Nothing else saves, so no new handler can get round the proof that `note_cleared` asks for.
claim never uses Storage.set except [
  progress.note_cleared,
  progress.note_hint,
  progress.note_playing,
  progress.save_plan,
  report.ListChoice,
  SoundSwitch,
]

// A plan that's saved any other way is taken for another tab's, and empties the history.
claim never uses progress.save_plan except [game.save]

// A hint that came any other way wouldn't count against a tally.
claim never uses hints.next_hint except [game.give_hint]

// Nothing else changes a tally.
claim never uses Ledger.note except [progress.note_cleared, progress.note_hint]

view Page() {
  <div class="page" on.keydown={keys.press(event)}>
    <header>
      <h1>"Awnings " <em>"and the"</em> " Train"</h1>
      <div class="extras"><Help/><SoundSwitch/></div>
      <Stations/>
    </header>
    <main>
      <div class="briefing">
        if game.came_by_bad_link {
          <div class="alert warning" role="alert">"There's no such market."</div>
        }
        <h2>{game.market.name}</h2>
        <p>{game.market.tip}</p>
      </div>
      <div class="stage">
        <div class="frame"><Board/><Verdict/></div>
        <Toolbar/>
      </div>
      <div class="dispatch-pane"><Dispatch/></div>
      <div class="findings-pane"><Report/></div>
    </main>
    <Foot/>
    <BranchLine/>
    <toasts.ToastList/>
    <tooltips.Tooltips/>
  </div>
}

// The markets, drawn as stops along a line.
view Stations() {
  <nav aria-label="Markets">
    for i, market in markets key i {
      is_cleared = progress.has_cleared_main(i)
      <button
        class="plain station"
        class.cleared={is_cleared}
        aria-label={if is_cleared { "{market.name}, cleared" } else { market.name }}
        aria-current={game.stop == :main(i)}
        data-tip={market.name}
        on.click={game.open_market(:main(i))}
      >
        "{i + 1}"
      </button>
    }
    <button
      class="plain station"
      aria-label="Branch line"
      aria-haspopup="dialog"
      aria-current={game.stop is :branch(_)}
      data-tip="Branch line"
      on.click={branch_line.open()}
    >
      <Icon name={icons.split}/>
    </button>
  </nav>
}
