// The button that sends the train, and what came of it.
import browser
import icons { Icon }
import ./branch_line
import ./game
import ./link
import ./names
import ./outcome { Outcome }
import ./progress
import ./ride
import ./rules/markets { markets }
import ./stop { Stop }
import ./stray

fn press_send(click: PointerEvent) {
  // The second half of a double click would skip the run that the first began.
  if click.click_count >= 2 { return }
  scrolled = window.scroll_y
  ride.send_or_finish()

  // The page is scrolled as it's drawn.
  await next_draw()
  if window.scroll_y != scrolled { stray.note_scroll_by(click) }
}

pub view Dispatch() {
  <div class="dispatch">
    <button
      class="primary send"
      class.ready={game.faults.is_empty()}
      on.click={await press_send(event)}
    >
      if ride.is_moving {
        <Icon name={icons.fast_forward}/>"Skip ahead"
      } else {
        <Icon name={icons.train_front}/>"Send the train"
      }
    </button>
    <button disabled={game.faults.is_empty()} on.click={game.give_hint()}>
      <Icon name={icons.lightbulb}/>"Hint"
    </button>
    <button disabled={game.plan == game.market.starting_plan()} on.click={game.start_over()}>
      <Icon name={icons.eraser}/>"Start over"
    </button>
    if game.stop is :branch(_) {
      <button class="copy-link" on.click={link.copy_address()}>
        <Icon name={icons.link}/>"Copy link"
      </button>
    }
  </div>
}

pub view Verdict() {
  <div class="verdict" role="status">
    if ride.outcome is some(outcome) {
      <div id="notice" class="notice" class.cleared={outcome == :cleared}>
        <p>{verdict(outcome)}</p>
        if outcome == :cleared and next_market() is some(next) {
          <button class="primary" on.click={game.open_market(next)}>"Next market"</button>
        } else if outcome == :cleared and ends_main_line() {
          <button class="primary" on.click={branch_line.open()}>"Branch line"</button>
        }
      </div>
    }
  </div>
}

fn verdict(outcome: Outcome) -> Text {
  match outcome {
    :cleared if ends_main_line() =>
      "That's all {markets.size} markets cleared, and not a mango bruised!"
    :cleared => "Clear through, and every basket back in the shade!"
    :scraped => "The train got by, with {game.faults.size.with_noun("problem")} still to put right."
    :stopped(awning) => "The train had to stop for the {names.awning_name(game.market, awning)}."
  }
}

fn ends_main_line() -> Bool { game.stop is :main(_) and next_market() is none }

// The next one down the line that hasn't been cleared, going round to the first if need be.
fn next_market() -> Stop? {
  match game.stop {
    :main(current) => next_on_main_line(current)
    :branch(current) => :branch(try progress.branch_ledger.next_uncleared(current))
  }
}

fn next_on_main_line(current: Size) -> Stop? {
  for offset in 1..markets.size {
    index = (current + offset) % markets.size
    if not progress.has_cleared_main(index) { return :main(index) }
  }

  none
}
