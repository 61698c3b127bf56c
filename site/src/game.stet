// The market that's being played, and the player's plan for it.
import extra/undo
import ./geometry/grid { Point }
import ./geometry/outline { Vector }
import ./geometry/shape { Shape }
import ./gesture { Change, Drag, Grip }
import ./hints
import ./link
import ./progress
import ./rules/inspection
import ./rules/rigging { Hinge, Rigging }
import ./rules/scene { Scene }
import ./stop { Stop }

pub type Tool = move | hinge

pub var stop: Stop = link.destination() else progress.last_played()
pub live market = @stop.market()

// This lasts until the player chooses a market.
pub var came_by_bad_link = link.leads_nowhere()

task arrive {
  if link.destination() is not none { progress.note_playing(@market) }
  link.point_to(@stop)
}

// The plan as it was when the last gesture ended.
live settled = progress.plan_for(@market)
var history = undo.History<List<Rigging>>.new()
pub live can_undo = @history.can_undo()
pub live can_redo = @history.can_redo()

// A drag changes nothing until it's let go, so dropping it undoes it.
pub var drag: Drag? = none
live pending = change_by(@drag)

pub live plan = with_change(@settled, @pending)
pub live scene = Scene(@market, @plan)
pub live faults = inspection.faults(@scene)

pub var selected: Size = 0

// The list brings an awning's heading into view each time that it's selected, even if it was
// selected already. `selected` doesn't change then, so the list watches this count.
pub var selections = 0

pub var tool = Tool.move
pub var shows_folded = false

// The plan as this tab last saved it, which is what the history leads back from.
var own_plan = List<Rigging>()

// Undoing past another tab's change to this plan would erase it.
task forget_history {
  restart on @settled

  if @settled != @own_plan { @history.clear() }
}

pub fn open_market(chosen: Stop) {
  @came_by_bad_link = false
  if chosen == @stop { return }
  (@drag, @tool, @shows_folded) = (none, :move, false)
  select(0)

  // `forget_history` would miss this if the two markets happened to have the same plan.
  @history.clear()
  @stop = chosen
  progress.note_playing(@market)
  link.point_to(chosen)
}

pub fn select(awning: Size) { (@selected, @selections) = (awning, @selections + 1) }

pub fn pick_up(new_tool: Tool) { @tool = new_tool }

pub fn show_folded(is_folded: Bool) { @shows_folded = is_folded }

// Every change to the plan, apart from undoing and redoing, goes through here as one step.
fn settle(riggings: List<Rigging>) {
  if riggings == @settled { return }
  @history.record(@settled)
  save(riggings)
}

fn save(riggings: List<Rigging>) {
  @own_plan = riggings
  progress.save_plan(@market, riggings)
}

fn rerig(rigging: Rigging) {
  settle(with_change(@settled, Change { awning: @selected, rigging }))
}

// Moves the selected awning or its hinge by one step, depending on the tool.
pub fn nudge(offset: Point) {
  rigging = @settled[@selected]
  rerig(match @tool {
    :move => rigging.moved(offset)
    :hinge if rigging.hinge is none => with_first_hinge(rigging)
    :hinge => rigging.with_hinge_moved(offset)
  })
}

// Turns the selected awning by a quarter, or tilts its hinge by a notch. 1 is clockwise.
pub fn turn(direction: Int) {
  rigging = @settled[@selected]
  rerig(match @tool {
    :move => rigging.turned(direction)
    :hinge if rigging.hinge is none => with_first_hinge(rigging)
    :hinge => rigging.with_hinge_tilted(direction)
  })
}

// Someone who isn't drawing gets a hinge through the middle, along the track.
fn with_first_hinge(rigging: Rigging) -> Rigging {
  Rigging { ..rigging, hinge: Hinge(Point(0, 0), @market.track.heading) }
}

pub fn start_over() { settle(@market.starting_plan()) }

pub fn give_hint() {
  hint = hints.next_hint(@market, @settled, @selected) else return
  progress.note_hint(@market)
  select(hint.awning)
  rerig(hint.rigging)
}

pub fn undo_step() {
  @drag = none
  var riggings = copy @settled
  if @history.undo(edit riggings) { save(riggings) }
}

pub fn redo_step() {
  @drag = none
  var riggings = copy @settled
  if @history.redo(edit riggings) { save(riggings) }
}

fn change_by(gesture: Drag?) -> Change? { (try gesture).change(@market, @settled) }

fn with_change(take riggings: List<Rigging>, change: Change?) -> List<Rigging> {
  if change is some(it) { riggings[it.awning] = it.rigging }
  riggings
}

// This goes by what the player sees: the handle that's in sight at the place, if there is one, and
// each awning's shape, open or folded.
pub fn grab(place: Vector, handle: Grip?, shapes: [Shape]) {
  grip = handle else grip_on_cloth(place, shapes)
  @drag = Drag { grip, from: place, to: place }
}

// Selects the awning at a place, if there is one. A drag from bare ground draws, with either tool.
fn grip_on_cloth(place: Vector, shapes: [Shape]) -> Grip {
  awning = gesture.awning_at(shapes, @selected, place) else return :pen(@selected)
  select(awning)
  if @tool == :move { :cloth(@selected) } else { :pen(@selected) }
}

pub fn drag_to(place: Vector) {
  if edit @drag is some(held) { held.to = place }
  if @pending is some(change) and change.awning != @selected { select(change.awning) }
}

pub fn let_go() {
  settle(@plan)
  @drag = none
}

pub fn cancel_drag() { @drag = none }
