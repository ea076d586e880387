// The game that's being played.
import ./rules/canopy { Canopy }
import ./rules/grid { Cell }
import ./rules/stroke { Stroke }
import ./rules/trail
import ./words
import ./wind
import ./rules/warnings

pub var canopy = Canopy(trail.stops[0].grove)

// The tree that was touched last.
pub var chosen: Int? = none

// Why the last press did nothing.
pub var refusal: Text? = none

var stroke: Stroke? = none

pub live is_solved = @canopy.is_solved()
pub live current_warnings = warnings.find(@canopy.crowns)

// In a gust no crown is where it rests, so a press would seem to miss.
live is_locked = wind.is_blowing or @is_solved

pub fn press(cell: Cell) {
  if @is_locked or not cell.is_within(@canopy.side) { return }
  var next = @canopy
  @stroke = Stroke.begin(edit next, @chosen, cell)
  @refusal = if @stroke is none { words.refusal(next, cell) } else { none }
  if @stroke is some(stroke) { @chosen = stroke.owner }
  shade(next)
}

pub fn drag(cell: Cell) {
  if @is_locked { let_go() }
  var held = @stroke else return
  var next = @canopy
  held.drag(edit next, cell)
  @stroke = held
  shade(next)
}

pub fn release() {
  if @is_locked { let_go() }
  held = @stroke.take() else return
  var next = @canopy
  held.release(edit next)
  shade(next)
}

// Ends a stroke that was interrupted. What it grew stays, and it prunes nothing.
pub fn let_go() { @stroke = none }

fn shade(take next: Canopy) { @canopy = next }
