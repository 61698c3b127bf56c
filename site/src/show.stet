// What the train's run does to the board. While it runs, and after a clear until the board is
// pressed, the market is "on show": the handles are neither drawn nor taken hold of.
import ./game
import ./ride

pub live is_on = ride.is_moving or @awaits_press
pub live awaits_press = ride.outcome == :cleared and not @is_back_at_work

var is_back_at_work = false

// A press after a clear ends the show, so that a winning hinge can still be adjusted.
pub fn note_press() { @is_back_at_work = true }

task renew {
  restart on ride.outcome

  @is_back_at_work = false
}

// Both the drawing and the pointer go by this, so an awning is picked up where it's seen.
pub fn is_folded(awning: Size) -> Bool { game.shows_folded or ride.must_fold(awning) }
