// One tree, and the crown that has been shaded around its trunk so far.
import json { Json }
import ./grid { Cell, Direction }

pub type CrownSize = Int where it >= 1

// What's marked on a trunk. The size counts the trunk's own cell.
pub data Tree { trunk: Cell, size: CrownSize, sway: Direction }
pub Tree is Json

pub type Crown { pub readonly tree: Tree, pub readonly cells: List<Cell> }
  // A crown holds its trunk, and never has more cells than its number.
  claim 1 <= @cells.size <= @tree.size and @cells[0] == @tree.trunk
  // No cell is counted twice.
  claim every later in 0..@cells.size {
    every earlier in 0..later { @cells[earlier] != @cells[later] }
  }
  // Each cell shares a side with an earlier one, so they're all connected to the trunk.
  claim every later in 1..@cells.size {
    any earlier in 0..later { @cells[earlier].shares_side(@cells[later]) }
  }

pub fn Crown.new(tree: Tree) -> Crown {
  claim result.tree == tree and result.cells == [tree.trunk]

  Crown { tree, cells: [tree.trunk] }
}

pub fn Crown.missing(self) -> Int { @tree.size - @cells.size }

pub fn Crown.is_full(self) -> Bool { @missing() == 0 }

// Whether the cell is just outside the crown, and shares a side with it.
pub fn Crown.borders(self, cell: Cell) -> Bool {
  not @cells.has(cell) and @cells.any(own => own.shares_side(cell))
}

// Returns false if the crown is full, or doesn't border the cell.
pub fn Crown.grow(edit self, cell: Cell) -> ignorable Bool {
  claim result == old (@borders(cell) and not @is_full())
  claim @tree == old @tree
  claim if result { @cells == old @cells + [cell] } else { identical(self, old self) }

  if @is_full() or not @borders(cell) { return false }
  @cells.push(cell)
  true
}

// What's left after cutting off a cell, along with any others that hung on by it alone. A trunk
// can't be cut off.
pub fn Crown.without(self, cut: Cell) -> Crown {
  claim result.tree == @tree
  claim every cell in result.cells { @cells.has(cell) and (cell != cut or cell == @tree.trunk) }

  var kept = Crown(@tree)

  // A cell may now hang on by one that comes after it, so one pass isn't always enough.
  loop {
    size_before = kept.cells.size
    for cell in @cells {
      if cell != cut { kept.grow(cell) }
    }

    if kept.cells.size == size_before { return kept }
  }
}
