// The foot of the page, which stays down while the board is in sight.
//
// The list and the line under the toolbar change their height with the plan. If the page then ended
// above the bottom of the window, the browser would scroll it, and move the board. So the page is
// held down that far, and any room that this leaves goes as the player scrolls back up.
import browser

pub view Foot() {
  task follow_window {
    loop {
      width = Window.size().0
      await Window.wait_for(["scroll", "resize"])

      // Another width is another layout, which has no use for the old room.
      if Window.size().0 != width { hold_down_to(0.0) }
      is_board_in_sight = document.element("svg#board").get_bounding_client_rect().bottom > 0.0
      hold_down_to(if is_board_in_sight { window_bottom() } else { 0.0 })
    }
  }
}

// A page that's pulled past its end mustn't grow.
fn window_bottom() -> F64 {
  min(window.scroll_y + F64(Window.size().1), F64(document.element("html").scroll_height))
}

fn hold_down_to(depth: F64) { document.element("html").style.min_height = "{depth}px" }
