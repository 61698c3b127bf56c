// The keyboard.
import widgets/shortcuts { Command }
import ./game
import ./geometry/grid { Point }
import ./ride

pub table Action | label: Str                        | keys: Str {
  next_awning    | "Select the next awning"          | "n"
  move_tool      | "Work on the awning"              | "a"
  hinge_tool     | "Work on its hinge"               | "h"
  left           | "Nudge left"                      | "left"
  up             | "Nudge up"                        | "up"
  down           | "Nudge down"                      | "down"
  right          | "Nudge right"                     | "right"
  turn_back      | "Turn counterclockwise"           | "e"
  turn           | "Turn clockwise"                  | "r"
  fold           | "Show the market folded, or open" | "f"
  train          | "Send the train, or skip ahead"   | "t"
  undo           | "Undo"                            | "mod+z"
  redo           | "Redo"                            | "mod+shift+z"
  cancel         | "Call off a drag"                 | "escape"
}

pub live commands = Action.all.map(it => Command { id: it, label: it.label, keys: it.keys })

var listener = shortcuts.Listener()

pub fn press(event: KeyEvent) {
  chosen = @listener.press(event, @commands) else return

  // Holding a key down mustn't flick a switch back and forth.
  if not (event.repeat and chosen is :fold | :train) { perform(chosen) }
}

pub fn perform(chosen: Action) {
  match chosen {
    :next_awning => game.select((game.selected + 1) % game.plan.size)
    :move_tool => game.pick_up(:move)
    :hinge_tool => game.pick_up(:hinge)
    :left => game.nudge(Point(-1, 0))
    :up => game.nudge(Point(0, -1))
    :down => game.nudge(Point(0, 1))
    :right => game.nudge(Point(1, 0))
    :turn_back => game.turn(-1)
    :turn => game.turn(1)
    :fold => game.show_folded(not game.shows_folded)
    :train => ride.send_or_finish()
    :undo => game.undo_step()
    :redo => game.redo_step()
    :cancel => game.cancel_drag()
  }
}
