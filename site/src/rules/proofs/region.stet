// How a Region's bits stand for cells.
part of region

spec fn has_bit_for(region: Region, x: Int, y: Int) -> Bool {
  0 <= x < 8 and (has_bit32(region.top, y * 8 + x) or has_bit32(region.bottom, y * 8 + x - 32))
}

spec fn is_widened_at(before: Region, after: Region, x: Int, y: Int) -> Bool {
  has_bit_for(after, x, y)
    == (has_bit_for(before, x, y)
      or has_bit_for(before, x - 1, y)
      or has_bit_for(before, x + 1, y)
      or has_bit_for(before, x, y - 1)
      or has_bit_for(before, x, y + 1))
}
