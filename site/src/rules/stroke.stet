// What a press, a drag and a release do to the canopy.
import ./canopy { Canopy, changes_only }
import ./crown { is_moved, is_pruned }
import ./grid { Cell, Direction }

// What a stroke is doing, which decides what happens when it's finished.
type Gesture =
  // The crown takes each cell on the way that it can. Finishing adds nothing to that.
  | grow
  // The pointer hasn't left a leaf that was there before the press, and finishing prunes that leaf.
  | tap(can_move: Bool)
  // A full crown's leaf is being carried, and finishing puts it down.
  | move(from: Cell)

pub type Stroke { pub readonly owner: Int, at: Cell, gesture: Gesture }

// A leaf that's being dragged from its own cell, and is now over `to`.
pub data Carry { owner: Int, from: Cell, to: Cell }

// A press on a crown takes hold of it. One on open sky grows a crown that's beside it, and prefers
// the chosen one. Returns none if no crown can use the cell.
pub fn Stroke.begin(edit canopy: Canopy, chosen: Int?, cell: Cell) -> Stroke? {
  claim if result is some(stroke) {
    only_grows(stroke.owner, old canopy, canopy) and canopy.has_leaf(stroke.owner, cell)
  } else {
    canopy == old canopy
  }

  claim (result is none) == every owner in 0..canopy.crowns.size {
    not (old canopy).has_leaf(owner, cell) and not (old canopy).can_grow(owner, cell)
  }

  claim if chosen is some(owner)
      and 0 <= owner < canopy.crowns.size
      and (old canopy).can_grow(owner, cell) {
    canopy.has_leaf(owner, cell)
  }

  claim if (old canopy).owner_of(cell) is not none { canopy == old canopy }

  // A tap never prunes the leaf that it has just grown, and only a leaf of a crown that was full
  // before the press can be moved.
  claim if result is some(stroke) {
    pressed = (old canopy).crowns[stroke.owner]
    stroke.at == cell
      and if pressed.cells.has(cell) and cell != pressed.tree.trunk {
        stroke.gesture == :tap(can_move: pressed.cells.size == pressed.tree.size)
      } else {
        stroke.gesture == :grow
      }
  }

  if canopy.owner_of(cell) is some(owner) {
    crown = canopy.crowns[owner]
    gesture: Gesture = if cell == crown.tree.trunk {
      :grow
    } else {
      :tap(can_move: crown.is_full())
    }

    return Stroke { owner, at: cell, gesture }
  }

  able = List.filled_by(canopy.crowns.size, i => i).filter(i => canopy.can_grow(i, cell))
  prove every i in 0..canopy.crowns.size { able.has(i) == canopy.can_grow(i, cell) }
  owner = able.first_where(i => i == chosen) else try able.first()
  canopy.grow(owner, cell)
  Stroke { owner, at: cell, gesture: :grow }
}

// A quick hand skips cells between one event and the next, so this walks through them.
pub fn Stroke.drag(edit self, edit canopy: Canopy, to: Cell) {
  claim @owner == old @owner and only_grows(@owner, old canopy, canopy)
  claim @at == to

  // A tap ends when the pointer leaves its leaf, and no other gesture ever changes.
  claim if old @gesture is :tap(can_move) and to != old @at {
    if can_move { @gesture == :move(from: old @at) } else { @gesture == :grow }
  } else {
    @gesture == old @gesture
  }

  // So a leaf that's being carried shades nothing on its way.
  claim if 0 <= @owner < canopy.crowns.size and (old canopy).crowns[@owner].is_full() {
    canopy == old canopy
  }

  if @gesture is :tap(can_move) and to != @at {
    @gesture = if can_move { :move(from: @at) } else { :grow }
  }

  while @at != to {
    @at = @at.step(way_toward(@at, to))
    canopy.grow(@owner, @at)
  }
}

fn way_toward(from: Cell, to: Cell) -> Direction {
  if (to.x - from.x).abs() >= (to.y - from.y).abs() {
    if to.x > from.x { :right } else { :left }
  } else {
    if to.y > from.y { :down } else { :up }
  }
}

pub fn Stroke.carry(self) -> Carry? {
  :move(from) = @gesture else return none
  Carry { owner: @owner, from, to: @at }
}

// The stroke goes on, but will move nothing. A move's crown is full, so that won't grow either.
pub fn Stroke.rule_out_move(edit self) {
  @gesture = match @gesture {
    :tap(_) => :tap(can_move: false)
    :grow | :move(_) => :grow
  }
}

// Returns false if it's let go where its leaf can't go.
pub fn Stroke.finish(self, edit canopy: Canopy) -> ignorable Bool {
  require 0 <= @owner < canopy.crowns.size
  claim changes_only(@owner, old canopy, canopy)
  claim if @gesture is :tap(_) {
    result and is_pruned(old canopy.crowns[@owner], @at, canopy.crowns[@owner])
  } else if @gesture is :move(from) and from != @at {
    result == (old canopy).may_move(@owner, from, @at)
      and if result {
        is_moved(old canopy.crowns[@owner], from, @at, canopy.crowns[@owner])
      } else {
        canopy == old canopy
      }
  } else {
    result and canopy == old canopy
  }

  // The harm to rule out: a drag that costs any crown a leaf, wherever it's let go.
  claim @gesture is :tap(_)
    or every i, crown in old canopy.crowns { canopy.crowns[i].cells.size == crown.cells.size }

  match @gesture {
    :grow => true
    :tap(_) => {
      canopy.prune(@owner, @at)
      true
    }
    :move(from) => from == @at or canopy.move_leaf(@owner, from, @at)
  }
}

// Room asks for a tap on a trunk. That picks the trunk's own tree, and changes no shading.
pub proof fn a_trunk_is_safe_to_tap(canopy: Canopy, chosen: Int?, owner: Int) {
  require 0 <= owner < canopy.crowns.size
  claim tapped(canopy, chosen, canopy.crowns[owner].tree.trunk) == (some(owner), canopy)
}

// The tree that a tap picks, and the canopy after it.
fn tapped(canopy: Canopy, chosen: Int?, cell: Cell) -> (Int?, Canopy) {
  var after = canopy
  stroke = Stroke.begin(edit after, chosen, cell) else return (none, after)
  stroke.finish(edit after)
  (stroke.owner, after)
}

spec fn only_grows(owner: Int, before: Canopy, after: Canopy) -> Bool {
  changes_only(owner, before, after)
    and every i, shaded in before.crowns { shaded.is_part_of(after.crowns[i]) }
}
