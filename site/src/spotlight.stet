// Which fault is picked out on the board: the one whose line is pointed at, or has the focus.
// Each public function is named for the event that it's to be called on.
import browser
import page
import ./rules/inspection { Fault }

pub var lit: Fault? = none

// A line that scrolls under a resting mouse is told that it's been entered. So from a Tab until the
// mouse is next used, the line that's under it is only noted.
var is_tabbing = false
var under_pointer: Fault? = none

task watch_mouse_and_tab {
  window.on_keydown(event => if event.key == "Tab" { (@lit, @is_tabbing) = (none, true) })
  window.on_pointermove(event => if event.pointer_type != "touch" {
    note_move(event.client_x, event.client_y)
  })

  window.on_pointerdown(event => if event.pointer_type != "touch" { wake_mouse() })
  window.on_wheel(_ => wake_mouse())
  await until false
}

// Some browsers report a move when only the page has moved.
var mouse_place: (F64, F64)? = none

fn note_move(x: F64, y: F64) {
  if @mouse_place != (x, y) { wake_mouse() }
  @mouse_place = (x, y)
}

fn wake_mouse() {
  if @is_tabbing and @under_pointer is not none { @lit = @under_pointer }
  @is_tabbing = false
}

fn note_under_pointer(line: Fault?) {
  @under_pointer = line
  if not @is_tabbing { @lit = line }
}

// A finger doesn't rest, so it always means the line that it enters.
pub fn line_entered(line: Fault, event: PointerEvent) {
  if event.touch { @is_tabbing = false }
  note_under_pointer(line)
}

pub fn line_left() { note_under_pointer(none) }

pub fn line_clicked(line: Fault) { @lit = line }

pub fn line_focused(line: Fault) {
  @lit = line

  // A Tab from the browser's own controls is never heard.
  if page.exists(":focus-visible") { @is_tabbing = true }
}

pub fn line_blurred() { @lit = none }

// A line that goes is never told that it's been left.
pub fn line_removed(line: Fault) {
  if @lit == line { @lit = none }
  if @under_pointer == line { @under_pointer = none }
}

// A finger on the board doesn't take the focus from a line that was tapped, so that line would
// otherwise stay picked out.
pub fn board_pressed() { note_under_pointer(none) }
