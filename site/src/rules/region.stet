// A set of a frame's cells, with a bit for each. Planting a grove tries thousands of layouts, and a
// Set would be too slow for that.
import ./crown { Crown }
import ./grid { Cell }
import ./grove { Side, longest_side }

part proofs/region

// Each row is a byte. `top` has the first four rows and `bottom` the rest, since a browser is far
// quicker with 32 bits than with 64.
pub type Region { top: u32, bottom: u32 }

const left_column: u32 = 0x01010101
const right_column: u32 = 0x80808080

claim longest_side == 8

// What the bits mean. Other claims are about cells, and go through this.
pub spec fn Region.holds(self, cell: Cell) -> Bool {
  opaque

  claim if result { cell.is_within(longest_side) }

  has_bit_for(self, cell.x, cell.y)
}

pub fn Region.new() -> Region {
  claim every cell: Cell { not result.holds(cell) }

  Region { top: 0, bottom: 0 }
}

// It's empty if the cell is outside even the largest frame.
pub fn Region.at(cell: Cell) -> Region {
  claim every it: Cell {
    result.holds(it) == (it == cell and cell.is_within(longest_side))
  }

  if not cell.is_within(longest_side) { return Region() }
  bit = u32(1) << (cell.y % 4 * 8 + cell.x)
  if cell.y < 4 { Region { top: bit, bottom: 0 } } else { Region { top: 0, bottom: bit } }
}

pub fn Region.of(cells: [Cell]) -> Region {
  claim every it: Cell {
    result.holds(it) == (cells.has(it) and it.is_within(longest_side))
  }

  var region = Region()
  for cell in cells { region = region.union(Region.at(cell)) }

  region
}

pub fn Region.frame(side: Side) -> Region {
  claim every cell: Cell { result.holds(cell) == cell.is_within(side) }

  var region = Region()
  for y in 0..side {
    for x in 0..side { region = region.union(Region.at(Cell(x, y))) }
  }

  region
}

pub fn Region.union(self, other: Region) -> Region {
  claim every cell: Cell { result.holds(cell) == (@holds(cell) or other.holds(cell)) }

  Region { top: @top | other.top, bottom: @bottom | other.bottom }
}

pub fn Region.within(self, other: Region) -> Region {
  claim every cell: Cell { result.holds(cell) == (@holds(cell) and other.holds(cell)) }

  Region { top: @top & other.top, bottom: @bottom & other.bottom }
}

pub fn Region.without(self, other: Region) -> Region {
  claim every cell: Cell {
    result.holds(cell) == (@holds(cell) and not other.holds(cell))
  }

  Region { top: @top & ~other.top, bottom: @bottom & ~other.bottom }
}

pub fn Region.size(self) -> Int { Int(@top.count_ones()) + Int(@bottom.count_ones()) }

pub fn Region.is_empty(self) -> Bool {
  claim result == every cell: Cell { not @holds(cell) }

  prove if @top != 0 {
    @holds(Cell(@top.trailing_zeros() % 8, @top.trailing_zeros() / 8))
  }

  prove if @bottom != 0 {
    @holds(Cell(@bottom.trailing_zeros() % 8, 4 + @bottom.trailing_zeros() / 8))
  }

  @top == 0 and @bottom == 0
}

pub fn Region.has(self, cell: Cell) -> Bool {
  claim result == @holds(cell)

  not @within(Region.at(cell)).is_empty()
}

// In reading order.
pub fn Region.cells(self) -> List<Cell> {
  claim every cell: Cell { result.has(cell) == @holds(cell) }

  cells_of(@top, 0) + cells_of(@bottom, 4)
}

fn cells_of(bits: u32, first_row: Int) -> List<Cell> {
  claim every cell: Cell { result.has(cell) == is_in_word(bits, first_row, cell) }

  var cells = List<Cell>(), rest = bits
  while rest != 0 {
    invariant every cell: Cell {
      (cells.has(cell) or is_in_word(rest, first_row, cell)) == is_in_word(bits, first_row, cell)
    }

    index = Int(rest.trailing_zeros())
    cells.push(Cell(index % 8, first_row + index / 8))
    rest &= rest - 1
  }

  cells
}

// The region, and every cell that shares a side with it.
pub fn Region.widened(self) -> Region {
  claim every cell: Cell {
    result.holds(cell) == (cell.is_within(longest_side) and @touches(cell))
  }

  wider = Region { top: widen(@top) | (@bottom <<% 24), bottom: widen(@bottom) | (@top >> 24) }

  prove every cell: Cell {
    if cell.is_within(8) { is_widened_at(self, wider, cell.x, cell.y) }
  }

  wider
}

pub spec fn Region.touches(self, cell: Cell) -> Bool {
  require cell.is_within(longest_side)

  Cell { x, y } = cell
  @holds(cell)
    or @holds(Cell(x - 1, y))
    or @holds(Cell(x + 1, y))
    or @holds(Cell(x, y - 1))
    or @holds(Cell(x, y + 1))
}

fn widen(bits: u32) -> u32 {
  bits | (bits <<% 8) | (bits >> 8) | ((bits & ~right_column) <<% 1) | ((bits & ~left_column) >> 1)
}

// The region, and all that can be reached from it in so many steps over open cells.
pub fn Region.spread(self, open: Region, steps: Int) -> Region {
  claim every cell: Cell {
    if result.holds(cell) { @holds(cell) or open.holds(cell) }
  }

  claim every crown: Crown {
    if @is_rooted(crown, open) and crown.cells.size - @share_of(crown.cells) <= steps {
      result.covers(crown)
    }
  }

  claim if steps == 0 { result == self }

  var reached = self
  for taken in 0..steps {
    invariant every crown: Crown {
      if @is_rooted(crown, open) {
        reached.share_of(crown.cells) >= min(crown.cells.size, @share_of(crown.cells) + taken)
      }
    }

    further = reached.union(reached.widened().within(open))
    prove every crown: Crown {
      if @is_rooted(crown, open) {
        further.share_of(crown.cells) >= min(crown.cells.size, reached.share_of(crown.cells) + 1)
      }
    } by {
      step_gains(reached, open, further, crown)
    }

    if further == reached { break }
    reached = further
  }

  reached
}

// The region has the crown's trunk, and the rest of the crown is in it or in the open.
pub spec fn Region.is_rooted(self, crown: Crown, open: Region) -> Bool {
  @holds(crown.tree.trunk) and every cell in crown.cells { @holds(cell) or open.holds(cell) }
}

pub spec fn Region.covers(self, crown: Crown) -> Bool {
  every cell in crown.cells { @holds(cell) }
}

pub spec fn Region.share_of(self, cells: [Cell]) -> Int {
  claim 0 <= result <= cells.size and (result == cells.size) == every cell in cells { @holds(cell) }

  cells.count(cell => @holds(cell))
}
