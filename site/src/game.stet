// The grove that's open, and the steps that change it.
import ./guidance
import ./rules/canopy { Canopy }
import ./rules/decoys
import ./rules/grove { Grove }
import ./rules/journal { Place }
import ./rules/planting { Spread }
import ./rules/session { Session }
import ./rules/trail
import ./rules/warnings
import ./saving
import ./shading

var session = Session(
  saving.notes.place,
  saving.notes.canopy_at(saving.notes.place) else plant_for(saving.notes.place),
)

// The tree that was touched last, or that Room or a hint picked.
pub var chosen: Int? = none

// A stroke is one step for Undo, however many cells it changes.
var is_step_recorded = false

pub live place = @session.place
pub live canopy = @session.canopy()

// Whatever a save or another tab has said, the grove in play belongs in its place.
tested claim @place.admits(@canopy.grove())

pub live can_undo = @session.can_undo()
pub live can_redo = @session.can_redo()
pub live is_solved = @canopy.is_solved()
pub live is_decoy = decoys.is_decoy(@canopy)
pub live current_warnings = warnings.find(@canopy.crowns)

// Drops whatever was under way, or was being said, before a new step.
pub fn settle() {
  shading.reset()
  guidance.forget_hint()
  @is_step_recorded = false
}

// All that's shaded from one `settle` to the next is one step.
pub fn shade(take next: Canopy) {
  if next == @canopy { return }
  @session.change(next, is_new_step: not @is_step_recorded)
  @is_step_recorded = true
  saving.save_open_grove()
}

pub fn choose_tree(owner: Int?) { @chosen = owner }

pub fn clear() {
  settle()
  shade(Canopy(@canopy.grove()))
}

pub fn undo_step() { retrace(() => @session.undo()) }

pub fn redo_step() { retrace(() => @session.redo()) }

fn retrace(take_step: fn() -> Bool) {
  settle()
  before = @canopy.grove()
  if not take_step() { return }

  // If the step was Plant another, the chosen tree is in the grove that has gone.
  if @canopy.grove() != before { @chosen = none }
  saving.save_open_grove()
}

pub fn visit(destination: Place) {
  if destination != @place { open(destination, find_or_plant(destination)) }
  saving.save_open_grove()
}

pub fn open(destination: Place, found: Canopy) {
  settle()
  @chosen = none
  @session.open(destination, found)
}

pub fn plant_another() {
  :wild(spread) = @place else return
  settle()
  @chosen = none
  shade(plant_at_random(spread, unlike: @canopy.grove()))
}

// The save comes first, since another tab may have played there.
fn find_or_plant(destination: Place) -> Canopy {
  saving.notes.canopy_at(destination)
    else @session.canopy_at(destination)
    else plant_for(destination)
}

fn plant_for(destination: Place) -> Canopy {
  match destination {
    :trail(index) => Canopy(trail.stops[index].grove)
    :wild(spread) => plant_at_random(spread)
  }
}

fn plant_at_random(spread: Spread, unlike: Grove? = none) -> Canopy {
  Canopy(planting.plant(spread, Random.below(1 << 32), unlike: unlike))
}
