// Why pruning and moving drop no leaf that's still joined to the trunk.
part of crown

spec fn Crown.takes_none_of(self, cells: [Cell]) -> Bool {
  @is_full() or every cell in cells { not @is_beside(cell) }
}

// Once `kept` can take no more of the leaves, it has every crown that's made of them.
proof fn nothing_is_left_out(leaves: [Cell], kept: Crown, part: Crown) {
  require leaves.size < kept.tree.size
  require kept.is_made_of(kept.tree, leaves) and part.is_made_of(kept.tree, leaves)
  require kept.takes_none_of(leaves)
  claim part.is_part_of(kept)

  if kept.is_full() {
    pigeonhole(kept.cells, cell => cell, [kept.tree.trunk] + leaves)
  } else {
    prove every i in 0..part.cells.size { kept.cells.has(part.cells[i]) } by {
      if i > 0 { prove kept.cells.has(part.cells[part.stem_of(i)]) }
    }
  }
}
