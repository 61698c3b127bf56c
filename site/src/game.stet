// The market that's being played, and the player's plan for it.
import ./geometry/outline { Vector }
import ./gesture { Change, Drag, Grip }
import ./rules/inspection { Fault }
import ./rules/markets { markets }
import ./rules/rigging { Rigging }
import ./rules/scene { Scene }

pub type Tool = move | hinge

pub live market = markets[0]

// The plan as it was when the last gesture ended.
var settled: List<Rigging> = markets[0].starting_plan()

// A drag changes nothing until it's let go, so dropping it undoes it.
pub var drag: Drag? = none
live pending = change_by(@drag)

pub live plan = with_change(@settled, @pending)
pub live scene = Scene(@market, @plan)
pub live faults = inspection.faults(@scene)

pub var selected: Size = 0
pub var tool = Tool.move

// The fault whose row in the list is being pointed at. A row that goes gets no pointerleave.
var pointed_at: Fault? = none

pub live spotlight = if @pointed_at is some(fault) and @faults.has(fault) {
  some(fault)
} else {
  none
}

pub fn shine_on(fault: Fault?) { @pointed_at = fault }

fn change_by(gesture: Drag?) -> Change? { (try gesture).change(@market, @settled) }

fn with_change(take riggings: List<Rigging>, change: Change?) -> List<Rigging> {
  if change is some(it) { riggings[it.awning] = it.rigging }
  riggings
}

// `slack` is how far the pointer may be from a handle and still take hold of it.
pub fn grab(place: Vector, slack: F64) {
  handle = gesture.handle_at(@selected, @settled[@selected], place, slack)
  grip = handle else grip_on_cloth(place)
  @drag = Drag { grip, from: place, to: place }
}

// Selects the awning at a place, if there is one. A drag from bare ground draws, with either tool.
fn grip_on_cloth(place: Vector) -> Grip {
  shapes = @scene.canopies.map(canopy => canopy.open)
  @selected = gesture.awning_at(shapes, @selected, place) else return :pen
  if @tool == :move { :cloth(@selected) } else { :pen }
}

pub fn drag_to(place: Vector) {
  if edit @drag is some(held) { held.to = place }
  if @pending is some(change) { @selected = change.awning }
}

pub fn let_go() {
  @settled = @plan
  @drag = none
}

pub fn cancel_drag() { @drag = none }
