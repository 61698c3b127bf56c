// The buttons under the board, which can do all that the pointer can do on it.
import icons { Icon }
import ./game
import ./geometry/grid { Point }
import ./geometry/outline
import ./keys { Action }
import ./names
import ./show

pub view Toolbar() {
  <div class="toolbar">
    <div class="cluster" role="group" aria-label="Awnings">
      for i in 0..game.plan.size { <Swatch index={i}/> }
    </div>
    <div class="segmented" role="group" aria-label="Tool">
      <button aria-pressed={game.tool == :move} on.click={game.pick_up(:move)}>
        <Icon name={icons.move}/>"Awning"
      </button>
      <button aria-pressed={game.tool == :hinge} on.click={game.pick_up(:hinge)}>
        <Icon name={icons.pencil_line}/>"Hinge"
      </button>
    </div>
    <div class="cluster" role="group" aria-label="Adjust">
      <Key does={:turn_back}><Icon name={icons.rotate_ccw}/></Key>
      <Key does={:turn}><Icon name={icons.rotate_cw}/></Key>
      <Key does={:left}><Icon name={icons.arrow_left}/></Key>
      <Key does={:up}><Icon name={icons.arrow_up}/></Key>
      <Key does={:down}><Icon name={icons.arrow_down}/></Key>
      <Key does={:right}><Icon name={icons.arrow_right}/></Key>
    </div>
    <div class="cluster" role="group" aria-label="History">
      <Key does={:undo} is_disabled={not game.can_undo}><Icon name={icons.undo_2}/></Key>
      <Key does={:redo} is_disabled={not game.can_redo}><Icon name={icons.redo_2}/></Key>
    </div>
    <label class="fold">
      <input
        type="checkbox"
        role="switch"
        checked={game.shows_folded}
        on.change={game.show_folded(checked)}
      />
      "Folded"
    </label>
  </div>
  <p class="guidance">{guidance()}</p>
}

fn guidance() -> Text {
  if show.awaits_press { return "Click or tap the board to adjust your plan." }
  name = names.awning_name(game.market, game.selected)
  has_hinge = game.plan[game.selected].hinge is not none
  match game.tool {
    :move if has_hinge =>
      "Drag the {name} or its hinge. The dashed outline is where its flap will land."
    :move =>
      "Drag the {name} into place. For a hinge, draw a line across it, starting on the ground."
    :hinge if has_hinge =>
      "Slide the {name}'s hinge by its middle, tilt it by a knob, or draw a new one."
    :hinge =>
      "Draw a line across the {name}, or press an arrow to start with one through its middle."
  }
}

view Swatch(index: Size) {
  live name = names.awning_name(game.market, index)
  live cloth = game.market.awnings[index].cloth.spread(Point(0, 0), game.plan[index].turns)

  <button
    class="icon swatch tint-{names.color_of(index).name}"
    aria-label="Select the {@name}"
    aria-pressed={game.selected == index}
    data-tip="The {@name}"
    on.click={game.select(index)}
  >
    <svg viewBox="-11 -11 22 22" aria-hidden="true"><path d={outline.path(@cloth)}/></svg>
  </button>
}

view Key(does: Action, is_disabled: Bool = false, children: view()) {
  <button
    class="icon"
    aria-label={does.label}
    data-tip={does.label}
    disabled={is_disabled}
    on.click={keys.perform(does)}
  >
    children()
  </button>
}
