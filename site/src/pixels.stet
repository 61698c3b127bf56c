// Places in the window. Unlike places on the board, they stay put when the page scrolls.
import page
import ./geometry/outline { Vector }

pub fn pixel_of(event: PointerEvent) -> Vector { Vector { x: event.client_x, y: event.client_y } }

pub fn has_pixel(box: page.Rect, pixel: Vector) -> Bool {
  box.x <= pixel.x <= box.x + box.width and box.y <= pixel.y <= box.y + box.height
}
