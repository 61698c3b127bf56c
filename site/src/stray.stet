// A click or a tap that's meant for Skip ahead, at the place that the page has scrolled it from.
import browser
import page
import ./geometry/outline { Vector }
import ./ride

// This is in pixels of the window.
var old_place: page.Rect? = none

// Whether the latest press began there. Its click may come after the second is over, and a finger's
// may be moved to the nearest button.
pub var is_pressed = false

// This click or tap on Send the train has made the page scroll.
pub action guard_place_of(click: PointerEvent) {
  restart if running

  (x, y) = (click.client_x - click.x, click.client_y - click.y)
  @old_place = at_full_size(page.Rect { x, y, width: click.width, height: click.height })
  await sleep(1s)
  @old_place = none
}

// The button is drawn smaller while it's pressed. Its full size is rounded, hence the extra pixel.
fn at_full_size(drawn: page.Rect) -> page.Rect {
  button = document.element("button.send")
  (width, height) = (F64(button.offset_width + 1), F64(button.offset_height + 1))
  (x, y) = (drawn.x + (drawn.width - width) / 2.0, drawn.y + (drawn.height - height) / 2.0)
  page.Rect { x, y, width, height }
}

fn is_stray(pixel: Vector) -> Bool {
  place = @old_place else return false
  button = page.rect(".send") else panic("the button that sent the train isn't drawn")
  covers(place, pixel) and not (ride.is_moving and covers(at_full_size(button), pixel))
}

// These come before any element's own handlers. A press's default is to move the focus, and a
// disabled button sends no mousedown.
task drop_clicks {
  window.on_pointerdown(event => {
    @is_pressed = is_stray(Vector { x: event.client_x, y: event.client_y })
    if @is_pressed { event.prevent_default() }
  }, capture: true)

  window.on_mousedown(event => if @is_pressed { event.prevent_default() }, capture: true)

  // A key's click has no count.
  window.on_click(
    event => if @is_pressed and event.detail > 0 {
      event.prevent_default()
      event.stop_propagation()
      @is_pressed = false
    },
    capture: true,
  )
  await until false
}

pub fn covers(box: page.Rect, pixel: Vector) -> Bool {
  box.x <= pixel.x <= box.x + box.width and box.y <= pixel.y <= box.y + box.height
}
