// The market as it's seen from above, and the pointer on it.
import page
import ./game
import ./geometry/outline { Vector }
import ./geometry/shape { Shape }
import ./gesture { Grip }
import ./picture/awnings { Awning, Posts }
import ./picture/ground { Ground, Lampposts }
import ./picture/handles { Handles, Stroke }
import ./picture/marks { Marks }
import ./picture/shoppers { Shoppers }
import ./picture/train { Train }
import ./ride
import ./rules/rigging { market_height, market_width }
import ./show
import ./spotlight
import ./stray { covers }

// Only the pointer that began a drag can go on with it, so a second finger does nothing.
var pointer_id = 0

// Any pointer wobbles as it taps, and that's enough to move an awning and lose a run or a clear. So
// while the market is on show, a press is no drag until it's over 8 pixels from where it began. The
// fraction is for the browser's rounding.
const tap_wobble = 8.001
var tap_start: Vector? = none

// This is in the window, so a page that scrolls doesn't count as a pointer that moves.
fn pixel_of(event: PointerEvent) -> Vector { Vector { x: event.client_x, y: event.client_y } }

fn place_of(event: PointerEvent) -> Vector {
  Vector { x: event.x, y: event.y }.times(F64(market_width) / event.width)
}

fn shapes_as_drawn() -> List<Shape> {
  canopies = game.scene.canopies
  List.filled_by(canopies.size, i => if show.is_folded(i) {
    canopies[i].folded()
  } else {
    canopies[i].open
  })
}

fn handle_under(event: PointerEvent) -> Grip? {
  if show.is_on { return none }
  slack = if event.touch { 1.8 } else { 0.9 }
  rigging = game.plan[game.selected]
  gesture.handle_at(game.market, game.selected, rigging, place_of(event), slack, is_in_sight)
}

// Whether a place is on the board and clear of the verdict, which lets presses through.
fn is_in_sight(place: Vector) -> Bool {
  board = page.rect("#board") else panic("the board was pressed, but isn't drawn")
  pixel = Vector { x: board.x, y: board.y }.plus(place.times(board.width / F64(market_width)))
  covers(board, pixel) and not (page.rect("#notice") is some(notice) and covers(notice, pixel))
}

// A stray tap mustn't even select an awning, so its press takes hold only if it becomes a drag.
var stray_press: PointerEvent? = none

live is_pressed = game.drag is not none or @stray_press is not none

fn is_dragging(event: PointerEvent) -> Bool { @is_pressed and event.id == @pointer_id }

fn press(event: PointerEvent) {
  if event.button != 0 or (@is_pressed and event.id != @pointer_id) { return }
  @pointer_id = event.id
  @tap_start = if show.is_on or stray.is_pressed { pixel_of(event) } else { none }
  if stray.is_pressed { @stray_press = event } else { take_hold(event) }
}

fn take_hold(event: PointerEvent) {
  game.grab(place_of(event), handle_under(event), shapes_as_drawn())
  show.note_press()

  // A finger on the board doesn't take the focus from a line that was tapped.
  spotlight.point_at(none)
}

fn follow(event: PointerEvent) {
  if @tap_start is some(start) and pixel_of(event).minus(start).length() < tap_wobble { return }
  @tap_start = none
  if @stray_press.take() is some(first) { take_hold(first) }
  game.drag_to(place_of(event))
}

fn release(is_canceled: Bool) {
  @stray_press = none
  if is_canceled { game.cancel_drag() } else { game.let_go() }
}

pub view Board() {
  <svg
    id="board"
    viewBox="0 0 {market_width} {market_height}"
    role="img"
    aria-label="The market from above"
    class.drawing={game.tool == :hinge}
    class.on-show={show.is_on}
    on.pointerdown={press(event)}
    on.pointermove={if is_dragging(event) { follow(event) }}
    on.pointerup={if is_dragging(event) { release(is_canceled: false) }}
    on.pointercancel={if is_dragging(event) { release(is_canceled: true) }}
  >
    <Ground market={game.market} scene={game.scene}/>
    <Shoppers key={game.stop} market={game.market} nose={ride.nose}/>
    if ride.nose is some(nose) { <Train track={game.market.track} nose={nose}/> }
    for i, canopy in game.scene.canopies key i {
      <Awning
        index={i}
        rigging={game.plan[i]}
        canopy={canopy}
        is_selected={i == game.selected}
        is_folded={show.is_folded(i)}
        is_outlined={not game.shows_folded}
      />
    }
    <Marks market={game.market} scene={game.scene} faults={game.faults} spotlight={spotlight.lit}/>
    <Lampposts market={game.market} scene={game.scene}/>
    if not show.is_on {
      <Handles market={game.market} awning={game.selected} rigging={game.plan[game.selected]}/>
    }
    <Posts market={game.market} scene={game.scene}/>
    if game.drag is some(drag) and drag.grip is :pen(_) { <Stroke from={drag.from} to={drag.to}/> }
  </svg>
}
