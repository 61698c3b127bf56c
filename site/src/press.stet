// A press on the board, from when a pointer goes down until it lifts. This decides when a press is
// a drag, and what it takes hold of. What the drag then does to the plan is `game.drag`.
import page
import ./game
import ./geometry/outline { Vector }
import ./geometry/shape { Shape }
import ./gesture { Grip }
import ./pixels { has_pixel, pixel_of }
import ./rules/rigging { market_width }
import ./show
import ./spotlight
import ./stray

// A press begins at any of these, and its only change is to become a drag.
type Stage =
  | stray  // It began where Send the train was, so it mustn't even select an awning yet.
  | tap    // It began while the market was on show, so it has taken hold but moves nothing yet.
  | drag   // What it has taken hold of follows the pointer.

data Press { down: PointerEvent, stage: Stage }

// Any pointer wobbles as it taps, and that's enough to move an awning and lose a run or a clear. So
// a stray press or a tap is no drag until it's over 8 pixels from where it began. The fraction is
// for the browser's rounding.
const tap_wobble = 8.001

var latest: Press? = none

// A key such as Escape can end the game's drag before the pointer lifts, which ends the press that
// had hold of it.
live current = if game.drag is none and @latest?.stage != :stray { none } else { @latest }

// Only the pointer that began a press can go on with it, so a second finger does nothing.
fn press_of(event: PointerEvent) -> Press? {
  if @current?.down.id == event.id { @current } else { none }
}

pub fn begin(event: PointerEvent) {
  if event.button != 0 or (@current is not none and press_of(event) is none) { return }
  stage: Stage = if stray.is_stray_press { :stray } else if show.is_on { :tap } else { :drag }
  @latest = Press { down: event, stage }
  if stage != :stray { take_hold(event) }
}

pub fn follow(event: PointerEvent) {
  Press { down, stage } = press_of(event) else return
  if stage != :drag {
    if pixel_of(event).minus(pixel_of(down)).length() < tap_wobble { return }
    @latest = Press { down, stage: :drag }
    if stage == :stray { take_hold(down) }
  }

  game.drag_to(place_of(event))
}

pub fn end(event: PointerEvent, is_canceled: Bool) {
  if press_of(event) is none { return }
  @latest = none
  if is_canceled { game.cancel_drag() } else { game.let_go() }
}

fn take_hold(event: PointerEvent) {
  game.grab(place_of(event), handle_under(event), shapes_as_drawn())
  show.note_press()
  spotlight.board_pressed()
}

fn place_of(event: PointerEvent) -> Vector {
  Vector { x: event.x, y: event.y }.times(F64(market_width) / event.width)
}

fn shapes_as_drawn() -> List<Shape> {
  canopies = game.scene.canopies
  List.filled_by(canopies.size, i => if show.is_folded(i) {
    canopies[i].folded()
  } else {
    canopies[i].open
  })
}

fn handle_under(event: PointerEvent) -> Grip? {
  if show.is_on { return none }
  slack = if event.touch { 1.8 } else { 0.9 }
  rigging = game.plan[game.selected]
  gesture.handle_at(game.market, game.selected, rigging, place_of(event), slack, is_in_sight)
}

// Whether a place is on the board and clear of the verdict, which lets presses through.
fn is_in_sight(place: Vector) -> Bool {
  board = page.rect("#board") else panic("the board was pressed, but isn't drawn")
  pixel = Vector { x: board.x, y: board.y }.plus(place.times(board.width / F64(market_width)))
  has_pixel(board, pixel)
    and not (page.rect("#notice") is some(notice) and has_pixel(notice, pixel))
}
