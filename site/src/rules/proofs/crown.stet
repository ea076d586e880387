// Why pruning drops no more than it has to.
part of crown

spec fn Crown.takes_none_of(self, cells: [Cell], cut: Cell) -> Bool {
  @is_full() or every cell in cells { cell == cut or not @is_beside(cell) }
}

// Once `kept` can take no more of the cells, it has every part that survives the cut.
proof fn nothing_is_left_out(whole: Crown, cut: Cell, kept: Crown, part: Crown) {
  require survives(kept, whole, cut) and survives(part, whole, cut)
  require kept.takes_none_of(whole.cells, cut)
  claim part.is_part_of(kept)

  if kept.is_full() {
    pigeonhole(kept.cells, cell => cell, whole.cells)
  } else {
    prove every i in 0..part.cells.size { kept.cells.has(part.cells[i]) } by {
      if i > 0 { prove kept.cells.has(part.cells[part.stem_of(i)]) }
    }
  }
}
