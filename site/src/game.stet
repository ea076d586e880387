// The game that's being played.
import storage
import ./rules/reach { Reach }
import ./rules/canopy { Canopy }
import ./rules/decoys
import ./rules/grove { Grove }
import ./rules/hints { Hint }
import ./rules/journal { Journal, Place }
import ./rules/planting { Spread }
import ./rules/session { Session }
import ./rules/trail
import ./rules/warnings
import ./shading

live saved = storage.slot(
  "shy-treetops",
  Journal(),
  from_text: Journal.read,
  on.outside_change: follow_other_tab(),
)

pub live notes = @saved.value

var session = Session(@notes.place, @notes.canopy_at(@notes.place) else bare_canopy(@notes.place))

pub live place = @session.place
pub live canopy = @session.canopy()

// Whatever a save or another tab has said, the grove in play belongs in its place.
tested claim @place.admits(@canopy.grove())

// The tree that was touched last.
pub var chosen: Int? = none

pub var hint: Hint? = none
pub var shows_room = false

// A stroke is one step for Undo, however many cells it changes.
var is_step_recorded = false

pub live can_undo = @session.can_undo()
pub live can_redo = @session.can_redo()

live first_unfinished = @canopy.crowns.find_where(crown => not crown.is_full())

// The tree that Room is about.
live room_owner = if @shows_room and @first_unfinished is some(first) {
  some(@chosen else first)
} else {
  none
}

// Room has a tree to show exactly when it's on, and there's a crown to finish.
tested claim (@room_owner is not none)
  == (@shows_room and @canopy.crowns.any(crown => crown.missing() > 0))

// A hint takes Room's place.
pub live reach: Reach? = match @hint {
  some(given) => Reach.for_hint(@canopy, given)
  none => @room_owner.map(owner => Reach.for_room(@canopy, owner))
}

pub live is_solved = @canopy.is_solved()
pub live is_decoy = decoys.is_decoy(@canopy)
pub live current_warnings = warnings.find(@canopy.crowns)

fn canopy_for(destination: Place) -> Canopy {
  @notes.canopy_at(destination) else @session.canopy_at(destination) else bare_canopy(destination)
}

fn bare_canopy(destination: Place) -> Canopy {
  match destination {
    :trail(index) => Canopy(trail.stops[index].grove)
    :wild(spread) => wild_canopy(spread)
  }
}

fn wild_canopy(spread: Spread, unlike: Grove? = none) -> Canopy {
  Canopy(planting.plant(spread, Random.below(1 << 32), unlike: unlike))
}

// If the page opened on a wild grove that had to be replanted, the next visit should find this one.
task save_replanted {
  if @place is :wild(_) and @notes.canopy_at(@place) is none { save() }
}

pub fn plant_another() {
  :wild(spread) = @place else return
  settle()
  @chosen = none
  shade(wild_canopy(spread, unlike: @canopy.grove()))
}

pub fn visit(destination: Place) {
  if destination != @place { open(destination, canopy_for(destination)) }
  save()
}

fn follow_other_tab() {
  if @notes.canopy_at(@place) is some(theirs) and theirs != @canopy { open(@place, theirs) }
}

fn open(destination: Place, found: Canopy) {
  settle()
  @chosen = none
  @session.open(destination, found)
}

fn save() {
  (here, shaded) = (@place, @canopy)
  @saved.change(it => it.note(here, shaded))
}

pub fn choose_tree(owner: Int?) { @chosen = owner }

pub fn undo_step() { retrace(() => @session.undo()) }

pub fn redo_step() { retrace(() => @session.redo()) }

fn retrace(take_step: fn() -> Bool) {
  settle()
  before = @canopy.grove()
  if not take_step() { return }

  // If the step was Plant another, the chosen tree is in the grove that has gone.
  if @canopy.grove() != before { @chosen = none }
  save()
}

pub fn clear() {
  settle()
  shade(Canopy(@canopy.grove()))
}

pub fn give_hint() {
  settle()
  @hint = hints.next(@canopy)
  if @hint is some(hint) { @chosen = hint.leaf().owner }
}

pub fn toggle_room() {
  settle()
  @shows_room = not @shows_room

  // A full crown has no room, and the button would seem to have done nothing.
  if @chosen is some(owner) and not @canopy.crowns[owner].is_full() { return }
  @chosen = @first_unfinished
}

// Drops whatever was under way, or was being said, before a new step.
pub fn settle() {
  shading.reset()
  @hint = none
  @is_step_recorded = false
}

pub fn shade(take next: Canopy) {
  if next == @canopy { return }
  @session.change(next, is_new_step: not @is_step_recorded)
  @is_step_recorded = true
  save()
}
