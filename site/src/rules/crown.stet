// One tree, and the crown that has been shaded around its trunk so far.
import json { Json }
import ./grid { Cell, Direction }

part proofs/crown

pub type CrownSize = Int where it >= 1

// What's marked on a trunk. The size counts the trunk's own cell.
pub data Tree { trunk: Cell, size: CrownSize, sway: Direction }
pub Tree is Json

pub type Crown { pub readonly tree: Tree, pub readonly cells: List<Cell> }
  // A crown holds its trunk, and never has more cells than its number.
  claim 1 <= @cells.size <= @tree.size and @cells[0] == @tree.trunk
  // No cell is counted twice.
  claim every later in 0..@cells.size {
    every earlier in 0..later { @cells[earlier] != @cells[later] }
  }
  // Each cell shares a side with an earlier one, so they're all connected to the trunk.
  claim every later in 1..@cells.size {
    any earlier in 0..later { @cells[earlier].is_beside(@cells[later]) }
  }

pub fn Crown.new(tree: Tree) -> Crown {
  claim result.tree == tree and result.cells == [tree.trunk]

  Crown { tree, cells: [tree.trunk] }
}

// The index of an earlier cell that this one hangs from.
pub spec fn Crown.stem_of(self, index: Int) -> Int {
  opaque

  require 0 < index < @cells.size
  claim 0 <= result < index and @cells[result].is_beside(@cells[index])

  @cells[..index].find_where(cell => cell.is_beside(@cells[index])) else 0
}

pub fn Crown.missing(self) -> Int { @tree.size - @cells.size }

pub fn Crown.is_full(self) -> Bool { @missing() == 0 }

// Whether the cell is just outside the crown, and shares a side with it.
pub spec fn Crown.is_beside(self, cell: Cell) -> Bool {
  not @cells.has(cell) and any own in @cells { own.is_beside(cell) }
}

pub fn Crown.borders(self, cell: Cell) -> Bool {
  claim result == @is_beside(cell)

  not @cells.has(cell) and @cells.any(own => own.shares_side(cell))
}

// Returns false if the crown is full, or doesn't border the cell.
pub fn Crown.grow(edit self, cell: Cell) -> ignorable Bool {
  claim result == old (@is_beside(cell) and @cells.size < @tree.size)
  claim @tree == old @tree
  claim if result { @cells == old @cells + [cell] } else { identical(self, old self) }

  if @is_full() or not @borders(cell) { return false }
  @cells.push(cell)
  true
}

// What's left after cutting off a cell, along with any others that hung on by it alone. A trunk
// can't be cut off.
pub fn Crown.without(self, cut: Cell) -> Crown {
  claim is_pruned(self, cut, result)

  var kept = Crown(@tree)

  // A cell may now hang on by one that comes after it, so one pass isn't always enough.
  loop {
    size_before = kept.cells.size
    for at, cell in @cells {
      invariant if kept.cells.size == size_before { kept.takes_none_of(@cells[..at], cut) }

      if cell != cut { kept.grow(cell) }
    }

    if kept.cells.size == size_before {
      prove every part: Crown {
        if survives(part, self, cut) { part.is_part_of(kept) }
      } by {
        nothing_is_left_out(self, cut, kept, part)
      }

      return kept
    }
  }
}

// Pruning leaves the largest crown that can do without the cut cell.
pub spec fn is_pruned(before: Crown, cut: Cell, after: Crown) -> Bool {
  survives(after, before, cut) and every part: Crown {
    if survives(part, before, cut) { part.is_part_of(after) }
  }
}

spec fn survives(part: Crown, whole: Crown, cut: Cell) -> Bool {
  part.is_part_of(whole) and (not part.cells.has(cut) or cut == whole.tree.trunk)
}

pub spec fn Crown.is_part_of(self, whole: Crown) -> Bool {
  @tree == whole.tree and every cell in @cells { whole.cells.has(cell) }
}
