// One tree, and the crown that has been shaded around its trunk so far.
import json { Json }
import ./grid { Cell, Direction }

part proofs/crown

pub type CrownSize = Int where it >= 1

// What's marked on a trunk. The size counts the trunk's own cell.
pub data Tree { trunk: Cell, size: CrownSize, sway: Direction }
pub Tree is Json

pub type Crown { pub readonly tree: Tree, pub readonly cells: List<Cell> }
  // A crown holds its trunk, and never has more cells than its number.
  claim 1 <= @cells.size <= @tree.size and @cells[0] == @tree.trunk
  // No cell is counted twice.
  claim every later in 0..@cells.size {
    every earlier in 0..later { @cells[earlier] != @cells[later] }
  }
  // Each cell shares a side with an earlier one, so they're all connected to the trunk.
  claim every later in 1..@cells.size {
    any earlier in 0..later { @cells[earlier].is_beside(@cells[later]) }
  }

pub fn Crown.new(tree: Tree) -> Crown {
  claim result.tree == tree and result.cells == [tree.trunk]

  Crown { tree, cells: [tree.trunk] }
}

// The index of an earlier cell that this one hangs from.
pub spec fn Crown.stem_of(self, index: Int) -> Int {
  opaque

  require 0 < index < @cells.size
  claim 0 <= result < index and @cells[result].is_beside(@cells[index])

  @cells[..index].find_where(cell => cell.is_beside(@cells[index])) else 0
}

pub fn Crown.missing(self) -> Int { @tree.size - @cells.size }

pub fn Crown.is_full(self) -> Bool { @missing() == 0 }

// Whether the cell is just outside the crown, and shares a side with it.
pub spec fn Crown.is_beside(self, cell: Cell) -> Bool {
  not @cells.has(cell) and any own in @cells { own.is_beside(cell) }
}

pub fn Crown.borders(self, cell: Cell) -> Bool {
  claim result == @is_beside(cell)

  not @cells.has(cell) and @cells.any(own => own.shares_side(cell))
}

// Returns false if the crown is full, or doesn't border the cell.
pub fn Crown.grow(edit self, cell: Cell) -> ignorable Bool {
  claim result == old (@is_beside(cell) and @cells.size < @tree.size)
  claim @tree == old @tree
  claim if result { @cells == old @cells + [cell] } else { identical(self, old self) }

  if @is_full() or not @borders(cell) { return false }
  @cells.push(cell)
  true
}

// What's left after cutting off a cell, along with any others that hung on by it alone. A trunk
// can't be cut off.
pub fn Crown.without(self, cut: Cell) -> Crown {
  claim is_pruned(self, cut, result)

  grown_over(@tree, @cells[1..].filter(cell => cell != cut))
}

// The crown with one leaf in another place. There's none if it wouldn't be in one piece.
pub fn Crown.with_leaf_moved(self, from: Cell, to: Cell) -> Crown? {
  claim if result is some(after) {
    is_moved(self, from, to, after)
  } else {
    every after: Crown { not is_moved(self, from, to, after) }
  }

  if from == @tree.trunk or not @cells.has(from) or @cells.has(to) { return none }
  leaves = @cells[1..].map(cell => if cell == from { to } else { cell })
  moved = grown_over(@tree, leaves)

  // If it has as many cells as before, it has left out none of the leaves.
  proof pigeonhole(moved.cells, cell => cell, [@tree.trunk] + leaves)
  prove every cell: Cell {
    (cell == @tree.trunk or leaves.has(cell)) == (cell == to or (cell != from and @cells.has(cell)))
  }

  prove every after: Crown {
    if is_moved(self, from, to, after) { moved.cells.size == @cells.size }
  } by {
    if is_moved(self, from, to, after) { pigeonhole(after.cells, cell => cell, moved.cells) }
  }

  if moved.cells.size == @cells.size { moved } else { none }
}

// The crown that has all of these leaves that are joined to the trunk, in whatever order they come.
fn grown_over(tree: Tree, leaves: [Cell]) -> Crown {
  require leaves.size < tree.size
  claim result.is_made_of(tree, leaves)
  claim every part: Crown {
    if part.is_made_of(tree, leaves) { part.is_part_of(result) }
  }

  var kept = Crown(tree)

  // A leaf may hang on by one that comes after it, so one pass isn't always enough.
  loop {
    size_before = kept.cells.size
    for at, cell in leaves {
      invariant if kept.cells.size == size_before { kept.takes_none_of(leaves[..at]) }

      kept.grow(cell)
    }

    if kept.cells.size == size_before {
      prove every part: Crown {
        if part.is_made_of(tree, leaves) { part.is_part_of(kept) }
      } by {
        nothing_is_left_out(leaves, kept, part)
      }

      return kept
    }
  }
}

spec fn Crown.is_made_of(self, tree: Tree, leaves: [Cell]) -> Bool {
  @tree == tree and every cell in @cells { cell == tree.trunk or leaves.has(cell) }
}

// One leaf has gone to a cell that the crown didn't have, and all the rest are where they were.
pub spec fn is_moved(before: Crown, from: Cell, to: Cell, after: Crown) -> Bool {
  after.tree == before.tree
    and after.cells.size == before.cells.size
    and before.cells.has(from)
    and not before.cells.has(to)
    and every cell: Cell {
      after.cells.has(cell) == (cell == to or (cell != from and before.cells.has(cell)))
    }
}

// Pruning leaves the largest crown that can do without the cut cell.
pub spec fn is_pruned(before: Crown, cut: Cell, after: Crown) -> Bool {
  survives(after, before, cut) and every part: Crown {
    if survives(part, before, cut) { part.is_part_of(after) }
  }
}

spec fn survives(part: Crown, whole: Crown, cut: Cell) -> Bool {
  part.is_part_of(whole) and (not part.cells.has(cut) or cut == whole.tree.trunk)
}

pub spec fn Crown.is_part_of(self, whole: Crown) -> Bool {
  @tree == whole.tree and every cell in @cells { whole.cells.has(cell) }
}
