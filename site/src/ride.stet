// The train's run through the market.
import ./game
import ./outcome { Outcome, outcome_of }
import ./progress
import ./sound
import ./timetable { Timetable }

// This is none while there's no train in the market.
pub var nose: F64? = none
pub var outcome: Outcome? = none
pub live is_moving = @nose is not none and @outcome is none

live schedule = Timetable(game.market.track, game.scene)

pub fn must_fold(awning: Size) -> Bool {
  @nose is some(position) and @schedule.stalls[awning].must_clear(position)
}

pub fn send_or_finish() {
  if @is_moving { finish() } else { send() }
}

fn send() {
  game.let_go()
  game.show_folded(false)
  Window.scroll_into_view("board")
  sound.horn()
  (@nose, @outcome) = (@schedule.departure, none)
}

// Takes the train to the end of its run at once.
fn finish() {
  // The plan is inspected afresh, since a proof can't follow a live value back to its formula.
  (market, plan) = (game.market, game.plan)
  ending = outcome_of(market, plan, @schedule.blocker)
  (@nose, @outcome) = (none, ending)
  match ending {
    :stopped(_) => {
      @nose = @schedule.arrival
      sound.horn()
    }
    :cleared => {
      progress.note_cleared(market, plan)
      sound.fanfare()
    }
    :scraped => {}
  }
}

fn advance_to(position: F64) {
  for awning, stall in @schedule.stalls {
    is_folding = stall.must_clear(position)
    if is_folding != must_fold(awning) { sound.flap(awning, is_folding) }
  }

  @nose = position
}

task creep {
  run while @is_moving

  var last_frame = await Window.next_frame()
  while @is_moving {
    now = await Window.next_frame()

    // A hidden tab gets no frames, so a long gap counts as a short one.
    position = (@nose else return) + timetable.speed * min(now - last_frame, 100.0) / 1000.0
    last_frame = now
    if position < @schedule.arrival { advance_to(position) } else { finish() }
  }
}

// A run only says something about the plan that it began with.
task call_off {
  restart on game.plan, game.stop

  (@nose, @outcome) = (none, none)
}
