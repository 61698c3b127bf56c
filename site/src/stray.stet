// A stray click or tap is one that's meant for Skip ahead, at the place that the page has scrolled
// it from. It does nothing.
import browser
import page
import ./geometry/outline { Vector }
import ./pixels { has_pixel }
import ./ride

// This is in pixels of the window.
var old_place: page.Rect? = none

// Whether the latest press began there. Its click may come after the second is over, and a finger's
// may be moved to the nearest button.
pub var is_stray_press = false

// A key's click has no count. It isn't aimed at a place, so it neither starts a guard nor is stray.
fn is_aimed(click_count: Int) -> Bool { click_count > 0 }

// This click on Send the train has made the page scroll.
pub fn note_scroll_by(click: PointerEvent) {
  if is_aimed(click.click_count) { guard_place_of(click) }
}

action guard_place_of(click: PointerEvent) {
  restart if running

  (x, y) = (click.client_x - click.x, click.client_y - click.y)
  @old_place = at_full_size(page.Rect { x, y, width: click.width, height: click.height })
  await sleep(1s)
  @old_place = none
}

// The button is drawn smaller while it's pressed. Its full size is rounded, hence the extra pixel.
fn at_full_size(drawn: page.Rect) -> page.Rect {
  button = document.element("button.send")
  (width, height) = (F64(button.offset_width + 1), F64(button.offset_height + 1))
  (x, y) = (drawn.x + (drawn.width - width) / 2.0, drawn.y + (drawn.height - height) / 2.0)
  page.Rect { x, y, width, height }
}

fn is_guarded(pixel: Vector) -> Bool {
  place = @old_place else return false
  button = page.rect(".send") else panic("the button that sent the train isn't drawn")
  has_pixel(place, pixel) and not (ride.is_moving and has_pixel(at_full_size(button), pixel))
}

// These come before any element's own handlers. A press's default is to move the focus, and a
// disabled button sends no mousedown.
task drop_clicks {
  window.on_pointerdown(event => {
    @is_stray_press = is_guarded(Vector { x: event.client_x, y: event.client_y })
    if @is_stray_press { event.prevent_default() }
  }, capture: true)

  window.on_mousedown(event => if @is_stray_press { event.prevent_default() }, capture: true)
  window.on_click(
    event => if @is_stray_press and is_aimed(event.detail) {
      event.prevent_default()
      event.stop_propagation()
      @is_stray_press = false
    },
    capture: true,
  )
  await until false
}
