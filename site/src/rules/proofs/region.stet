// How a Region's bits stand for cells.
part of region

spec fn has_bit_for(region: Region, x: Int, y: Int) -> Bool {
  0 <= x < 8 and (has_bit32(region.top, y * 8 + x) or has_bit32(region.bottom, y * 8 + x - 32))
}

spec fn is_in_word(bits: u32, first_row: Int, cell: Cell) -> Bool {
  0 <= cell.x < 8 and has_bit32(bits, (cell.y - first_row) * 8 + cell.x)
}

spec fn is_widened_at(before: Region, after: Region, x: Int, y: Int) -> Bool {
  has_bit_for(after, x, y)
    == (has_bit_for(before, x, y)
      or has_bit_for(before, x - 1, y)
      or has_bit_for(before, x + 1, y)
      or has_bit_for(before, x, y - 1)
      or has_bit_for(before, x, y + 1))
}

proof fn size_without(region: Region, cell: Cell) {
  claim region.without(Region.at(cell)).size() == region.size() - Int(region.holds(cell))

  smaller = region.without(Region.at(cell))
  index = cell.y % 4 * 8 + cell.x
  if not cell.is_within(longest_side) {
    prove smaller == region
  } else if cell.y < 4 {
    prove smaller.bottom == region.bottom
    count_without_bit(region.top, index, smaller.top)
  } else {
    prove smaller.top == region.top
    count_without_bit(region.bottom, index, smaller.bottom)
  }
}

proof fn count_without_bit(bits: u32, index: Int, rest: u32) {
  require 0 <= index < 32 and rest == bits & ~(u32(1) << index)
  claim rest.count_ones() == bits.count_ones() - Int(has_bit32(bits, index))
}

// `size` counts the cells that a region holds.
pub proof fn size_counts_cells(region: Region, cells: [Cell]) {
  require cells.all_distinct(cell => cell)
  claim region.share_of(cells) <= region.size()
  claim if every cell: Cell {
    if region.holds(cell) { cells.has(cell) }
  } {
    region.share_of(cells) == region.size()
  }

  if cells.last() is some(last) {
    rest = cells[..cells.size - 1]
    smaller = region.without(Region.at(last))
    size_without(region, last)
    size_counts_cells(smaller, rest)
    count_same(rest, cell => region.holds(cell), cell => smaller.holds(cell))
  } else {
    prove region.is_empty() == (region.size() == 0)
  }
}

// Each step takes in another of the crown's cells, since the first one that's missing hangs from
// one that has been reached.
proof fn step_gains(reached: Region, open: Region, further: Region, crown: Crown) {
  require further == reached.union(reached.widened().within(open))
  require reached.is_rooted(crown, open)
  claim further.share_of(crown.cells) >= min(crown.cells.size, reached.share_of(crown.cells) + 1)

  if crown.cells.find_where(cell => not reached.holds(cell)) is some(first) {
    prove reached.holds(crown.cells[crown.stem_of(first)])
  }
}
