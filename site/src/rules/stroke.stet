// What a press, a drag and a release do to the canopy.
import ./canopy { Canopy, changes_only }
import ./crown { is_moved, is_pruned }
import ./grid { Cell, Direction }

// `is_tap_on_leaf` is true while the pointer has stayed on a leaf that was there before the press.
// `held_leaf` is the leaf that was pressed, if its crown was full.
pub type Stroke {
  pub readonly owner: Int,
  at: Cell,
  is_tap_on_leaf: Bool = false,
  held_leaf: Cell? = none,
}

// A leaf that's being dragged from its own cell, and is now over `to`.
pub data Carry { owner: Int, from: Cell, to: Cell }

// A press on a crown takes hold of it. One on open sky grows a crown that's beside it, and prefers
// the chosen one. Returns none if no crown can use the cell.
pub fn Stroke.begin(edit canopy: Canopy, chosen: Int?, cell: Cell) -> Stroke? {
  claim if result is some(stroke) {
    only_grows(stroke.owner, old canopy, canopy) and canopy.has_leaf(stroke.owner, cell)
  } else {
    canopy == old canopy
  }

  claim (result is none) == every owner in 0..canopy.crowns.size {
    not (old canopy).has_leaf(owner, cell) and not (old canopy).can_grow(owner, cell)
  }

  claim if chosen is some(owner)
      and 0 <= owner < canopy.crowns.size
      and (old canopy).can_grow(owner, cell) {
    canopy.has_leaf(owner, cell)
  }

  claim if (old canopy).owner_of(cell) is not none { canopy == old canopy }

  // A tap never prunes the leaf that it has just grown.
  claim if result is some(stroke) {
    stroke.at == cell
      and stroke.is_tap_on_leaf
        == ((old canopy).has_leaf(stroke.owner, cell)
          and cell != canopy.crowns[stroke.owner].tree.trunk)
  }

  // Only a leaf of a crown that was full before the press is picked up.
  claim if result is some(stroke) {
    pressed = (old canopy).crowns[stroke.owner]
    is_movable = stroke.is_tap_on_leaf and pressed.cells.size == pressed.tree.size
    stroke.held_leaf == if is_movable { some(cell) } else { none }
  }

  if canopy.owner_of(cell) is some(owner) {
    crown = canopy.crowns[owner]
    is_leaf = cell != crown.tree.trunk
    held_leaf = if is_leaf and crown.is_full() { some(cell) } else { none }
    return Stroke { owner, at: cell, is_tap_on_leaf: is_leaf, held_leaf }
  }

  able = List.filled_by(canopy.crowns.size, i => i).filter(i => canopy.can_grow(i, cell))
  prove every i in 0..canopy.crowns.size { able.has(i) == canopy.can_grow(i, cell) }
  owner = able.first_where(i => i == chosen) else try able.first()
  canopy.grow(owner, cell)
  Stroke { owner, at: cell }
}

// A quick hand skips cells between one event and the next, so this walks through them.
pub fn Stroke.drag(edit self, edit canopy: Canopy, to: Cell) {
  claim @owner == old @owner and only_grows(@owner, old canopy, canopy)
  claim @is_tap_on_leaf == old (@is_tap_on_leaf and @at == to)
  claim @at == to and @held_leaf == old @held_leaf

  // So a leaf that's being carried shades nothing on its way.
  claim if 0 <= @owner < canopy.crowns.size and (old canopy).crowns[@owner].is_full() {
    canopy == old canopy
  }

  while @at != to {
    invariant if @is_tap_on_leaf { self == old self }

    @at = @at.step(way_toward(@at, to))
    @is_tap_on_leaf = false
    canopy.grow(@owner, @at)
  }
}

fn way_toward(from: Cell, to: Cell) -> Direction {
  if (to.x - from.x).abs() >= (to.y - from.y).abs() {
    if to.x > from.x { :right } else { :left }
  } else {
    if to.y > from.y { :down } else { :up }
  }
}

// Until it has left its cell, a press on a leaf may yet be a tap.
pub fn Stroke.carry(self) -> Carry? {
  if @is_tap_on_leaf { none } else { Carry { owner: @owner, from: try @held_leaf, to: @at } }
}

// The stroke goes on, but will move nothing.
pub fn Stroke.drop_leaf(edit self) { @held_leaf = none }

// Returns false if it's let go where its leaf can't go.
pub fn Stroke.release(self, edit canopy: Canopy) -> ignorable Bool {
  require 0 <= @owner < canopy.crowns.size
  claim changes_only(@owner, old canopy, canopy)
  claim if @is_tap_on_leaf {
    result and is_pruned(old canopy.crowns[@owner], @at, canopy.crowns[@owner])
  } else if @held_leaf is some(from) and from != @at {
    result == (old canopy).may_move(@owner, from, @at)
      and if result {
        is_moved(old canopy.crowns[@owner], from, @at, canopy.crowns[@owner])
      } else {
        canopy == old canopy
      }
  } else {
    result and canopy == old canopy
  }

  // The harm to rule out: a drag that costs any crown a leaf, wherever it's let go.
  claim @is_tap_on_leaf
    or every i, crown in old canopy.crowns { canopy.crowns[i].cells.size == crown.cells.size }

  if @is_tap_on_leaf { canopy.prune(@owner, @at) }
  Carry { owner, from, to } = @carry() else return true
  from == to or canopy.move_leaf(owner, from, to)
}

// Room asks for a tap on a trunk. That picks the trunk's own tree, and changes no shading.
pub proof fn a_trunk_is_safe_to_tap(canopy: Canopy, chosen: Int?, owner: Int) {
  require 0 <= owner < canopy.crowns.size
  claim tapped(canopy, chosen, canopy.crowns[owner].tree.trunk) == (some(owner), canopy)
}

// The tree that a tap picks, and the canopy after it.
fn tapped(canopy: Canopy, chosen: Int?, cell: Cell) -> (Int?, Canopy) {
  var after = canopy
  stroke = Stroke.begin(edit after, chosen, cell) else return (none, after)
  stroke.release(edit after)
  (stroke.owner, after)
}

spec fn only_grows(owner: Int, before: Canopy, after: Canopy) -> Bool {
  changes_only(owner, before, after)
    and every i, shaded in before.crowns { shaded.is_part_of(after.crowns[i]) }
}
