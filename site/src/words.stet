// The sentences that the page says about a canopy.
import ./picture/species
import ./rules/canopy { Canopy }
import ./rules/grid { Cell }
import ./rules/hints { Hint }
import ./rules/reach { Reach }
import ./rules/warnings { Warning }

fn name(owner: Int) -> Text { species.of(owner).name }

// Why a press on this open cell grew nothing.
pub fn refusal(canopy: Canopy, cell: Cell) -> Text {
  owner = canopy.crowns.find_where(crown => crown.borders(cell))
    else return "A crown is all in one piece. Start from a trunk, or beside its leaves."
  "The {name(owner)} already has its {canopy.crowns[owner].tree.size} cells. Tap a leaf to prune it."
}

pub fn refused_move(owner: Int) -> Text { "The {name(owner)}’s leaf can’t go there." }

pub fn progress(canopy: Canopy) -> Text {
  "{canopy.crowns.sum(crown => crown.missing()).with_noun("cell", "cells")} left to shade."
}

// This follows "In calm" or "In wind".
pub fn collision(warning: Warning) -> Text {
  verb = if warning.is_overlap { "overlap" } else { "share a side" }
  "the {name(warning.first)} and the {name(warning.second)} {verb}."
}

pub fn hint(canopy: Canopy, given: Hint, shown: Reach?) -> Text {
  // Any hint can be followed without seeing its ring.
  spec ringed = given.leaf().cell
  claim result.contains("at row {ringed.y + 1}, column {ringed.x + 1}.")

  (owner, cell) = (given.leaf().owner, given.leaf().cell)
  place = "at row {cell.y + 1}, column {cell.x + 1}"
  :grow(step) =
    given else return "The {name(owner)} can’t keep the ringed leaf, {place}. Tap it to prune it."
  need = canopy.crowns[owner].missing().with_noun("more cell", "more cells")
  reason = if step.yielded.is_empty() {
    ""
  } else {
    ", since a crossed one would crowd out a neighbor"
  }

  "The {name(owner)} needs {need}. It can only use dotted ones{reason}, so it can’t do without the ringed one, {place}.{barring_note(shown)}"
}

pub fn room(canopy: Canopy, shown: Reach) -> Text {
  Reach { owner, dotted, .. } = shown
  if canopy.crowns[owner].is_full() { return "Touch an unfinished tree’s trunk to see its room." }
  "The {name(owner)} can reach {dotted.size().with_noun("cell", "cells")} without a collision, and needs {canopy.crowns[owner].missing()}.{barring_note(shown)}"
}

// This ends a sentence that shows a tree's reach.
fn barring_note(shown: Reach?) -> Text {
  Reach { owner, barred, .. } = shown else return ""
  if barred.is_empty() { return "" }
  " The wind bars the {name(owner)} from {barred.size().with_noun("cell", "cells")}."
}

// What a screen reader says of the cell at the cursor.
pub fn describe(canopy: Canopy, cell: Cell, shown: Reach?) -> Text {
  place = "Row {cell.y + 1}, column {cell.x + 1}"
  owner = canopy.owner_of(cell) else return "{place}: sky.{reach_note(canopy, cell, shown)}"
  tree = canopy.crowns[owner].tree
  if cell != tree.trunk { return "{place}: {name(owner)} leaves." }
  "{place}: {name(owner)} trunk, size {tree.size}, sways {tree.sway.name}."
}

// What a dot or a wind mark on this cell means.
fn reach_note(canopy: Canopy, cell: Cell, shown: Reach?) -> Text {
  Reach { owner, dotted, barred } = shown else return ""
  if dotted.has(cell) { return " The {name(owner)} can reach it." }
  if not barred.has(cell) { return "" }
  hit = reach.first_hit(canopy, owner, cell) else panic("a barred cell hits no crown")
  " In wind the {name(owner)} would hit the {name(hit)}."
}
