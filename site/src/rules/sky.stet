// The sky that other crowns leave open to a tree, and how much of it the tree can grow to. Room,
// reasoning, planting and the search for a decoy all start from here.
import ./canopy { Canopy }
import ./collisions { Weather, clash, is_clear, meet }
import ./crown { Crown }
import ./grid { Cell, Direction }
import ./grove { longest_side }
import ./region { Region, size_counts_cells }

// The cells that a leaf forbids to another tree, in one weather or the other.
pub fn shadow(cell: Cell, sway: Direction, other_sway: Direction) -> Region {
  claim if cell.is_within(longest_side) {
    every it: Cell {
      result.holds(it) == (it.is_within(longest_side) and clash(sway, cell, other_sway, it))
    }
  }

  // A leaf of the other tree that rests here lands just where this one does.
  upwind = Cell(cell.x + sway.dx - other_sway.dx, cell.y + sway.dy - other_sway.dy)
  var region = Region.at(cell).widened().union(Region.at(upwind))

  // That cell may be outside the frame, where a Region can't hold it, so it can't be widened.
  for direction in Direction.all { region = region.union(Region.at(upwind.step(direction))) }

  region
}

// Where a tree that sways this way could have a leaf, given all the crowns but the owner's.
pub fn open_sky(frame: Region, crowns: [Crown], owner: Int, sway: Direction) -> Region {
  claim if are_in_range(crowns) {
    every it: Cell {
      result.holds(it) == (frame.holds(it) and is_clear(crowns, owner, sway, it))
    }
  }

  var open = frame
  for other, crown in crowns {
    if other == owner { continue }
    for cell in crown.cells { open = open.without(shadow(cell, crown.tree.sway, sway)) }
  }

  open
}

// A Region can hold all of their cells.
spec fn are_in_range(crowns: [Crown]) -> Bool {
  every crown in crowns {
    every cell in crown.cells { cell.is_within(longest_side) }
  }
}

// Where the owner could have a leaf if the air were always still.
pub fn calm_sky(canopy: Canopy, owner: Int) -> Region {
  require 0 <= owner < canopy.crowns.size
  claim every cell: Cell { result.holds(cell) == is_calm_sky(canopy, owner, cell) }

  var open = Region.frame(canopy.side)
  for other, crown in canopy.crowns {
    invariant every cell: Cell {
      open.holds(cell)
        == (cell.is_within(canopy.side)
          and every earlier in 0..other { not hits(canopy, owner, cell, earlier, :calm) })
    }

    if other != owner { open = open.without(Region.of(crown.cells).widened()) }
  }

  open
}

// A leaf of the owner's here would collide with that other crown, as it's now shaded.
pub spec fn hits(canopy: Canopy, owner: Int, cell: Cell, other: Int, weather: Weather) -> Bool {
  require 0 <= owner < canopy.crowns.size and 0 <= other < canopy.crowns.size

  other != owner and any leaf in canopy.crowns[other].cells {
    meet(weather, canopy.crowns[other].tree.sway, leaf, canopy.crowns[owner].tree.sway, cell)
  }
}

pub spec fn hits_any(canopy: Canopy, owner: Int, cell: Cell, weather: Weather) -> Bool {
  require 0 <= owner < canopy.crowns.size

  any other in 0..canopy.crowns.size { hits(canopy, owner, cell, other, weather) }
}

pub spec fn is_calm_sky(canopy: Canopy, owner: Int, cell: Cell) -> Bool {
  require 0 <= owner < canopy.crowns.size

  cell.is_within(canopy.side) and not hits_any(canopy, owner, cell, :calm)
}

// The open cells that the crown could grow to over open cells.
pub fn room_within(crown: Crown, open: Region) -> Region {
  claim if crown.is_full() { result.is_empty() }
  spec is_in_range = every cell in crown.cells { cell.is_within(longest_side) }
  claim every cell: Cell {
    if is_in_range and result.holds(cell) { open.holds(cell) and not crown.cells.has(cell) }
  }

  claim every grown: Crown {
    if is_in_range and grows_over(crown, open, grown) {
      every cell in grown.cells { crown.cells.has(cell) or result.holds(cell) }
    }
  }

  shaded = Region.of(crown.cells)
  prove every grown: Crown {
    if is_in_range and grows_over(crown, open, grown) {
      shaded.share_of(grown.cells) == crown.cells.size and shaded.is_rooted(grown, open)
    }
  } by {
    size_counts_cells(shaded, grown.cells)
    size_counts_cells(shaded, crown.cells)
  }

  shaded.spread(open, crown.missing()).without(shaded)
}

spec fn grows_over(crown: Crown, open: Region, grown: Crown) -> Bool {
  crown.is_part_of(grown)
    and every cell in grown.cells { crown.cells.has(cell) or open.holds(cell) }
}
