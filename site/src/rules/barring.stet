// The cells that only the wind keeps a tree from.
import ./canopy { Canopy, solution_leaves_are_clear }
import ./collisions { Weather, meet }
import ./crown { Crown }
import ./grid { Cell }
import ./grove { longest_side }
import ./reasoning
import ./region { Region, size_counts_cells }
import ./solutions { leads_to }

// What Room or a hint to grow shows of one tree.
pub data Reach { owner: Int, dotted: Region, barred: Region }

pub fn Reach.new(canopy: Canopy, owner: Int, dotted: Region) -> Reach {
  Reach { owner, dotted, barred: barred_cells(canopy, owner) }
}

// The cells that Room would offer were there no wind, but where a leaf would collide in it.
pub fn barred_cells(canopy: Canopy, owner: Int) -> Region {
  require 0 <= owner < canopy.crowns.size

  // A leaf on a barred cell would be clear in calm, and not in wind.
  claim every cell: Cell {
    if result.holds(cell) {
      is_calm_sky(canopy, owner, cell)
        and not canopy.has_leaf(owner, cell)
        and hits_any(canopy, owner, cell, :wind)
    }
  }

  // None is left out that the crown could grow to in calm.
  claim every grown: Crown {
    if could_grow_in_calm(canopy, owner, grown) {
      every cell in grown.cells {
        if hits_any(canopy, owner, cell, :wind) {
          canopy.has_leaf(owner, cell) or result.holds(cell)
        }
      }
    }
  }

  claim if canopy.crowns[owner].is_full() { result.is_empty() }

  // The harm to rule out: being warned off a cell that the tree needs, when no leaf is wrong.
  claim every solution: Canopy {
    if leads_to(canopy, solution) {
      every cell in solution.crowns[owner].cells { not result.holds(cell) }
    }
  }

  crown = canopy.crowns[owner]
  open = reasoning.open_sky(Region.frame(canopy.side), canopy.crowns, owner, crown.tree.sway)
  prove every solution: Canopy {
    if leads_to(canopy, solution) {
      every cell in solution.crowns[owner].cells { open.holds(cell) }
    }
  } by {
    prove every cell in solution.crowns[owner].cells { canopy.is_open_to(owner, cell) } by {
      solution_leaves_are_clear(solution, owner, cell)
    }
  }

  room_within(crown, calm_sky(canopy, owner)).without(open)
}

// The open cells that the crown could grow to over open cells.
pub fn room_within(crown: Crown, open: Region) -> Region {
  claim if crown.is_full() { result.is_empty() }
  spec is_in_range = every cell in crown.cells { cell.is_within(longest_side) }
  claim every cell: Cell {
    if is_in_range and result.holds(cell) { open.holds(cell) and not crown.cells.has(cell) }
  }

  claim every grown: Crown {
    if is_in_range and grows_over(crown, open, grown) {
      every cell in grown.cells { crown.cells.has(cell) or result.holds(cell) }
    }
  }

  shaded = Region.of(crown.cells)
  prove every grown: Crown {
    if is_in_range and grows_over(crown, open, grown) {
      shaded.share_of(grown.cells) == crown.cells.size and shaded.is_rooted(grown, open)
    }
  } by {
    size_counts_cells(shaded, grown.cells)
    size_counts_cells(shaded, crown.cells)
  }

  shaded.spread(open, crown.missing()).without(shaded)
}

spec fn grows_over(crown: Crown, open: Region, grown: Crown) -> Bool {
  crown.is_part_of(grown)
    and every cell in grown.cells { crown.cells.has(cell) or open.holds(cell) }
}

// Where the owner could have a leaf if the air were always still.
pub fn calm_sky(canopy: Canopy, owner: Int) -> Region {
  require 0 <= owner < canopy.crowns.size
  claim every cell: Cell { result.holds(cell) == is_calm_sky(canopy, owner, cell) }

  var open = Region.frame(canopy.side)
  for other, crown in canopy.crowns {
    invariant every cell: Cell {
      open.holds(cell)
        == (cell.is_within(canopy.side)
          and every earlier in 0..other { not hits(canopy, owner, cell, earlier, :calm) })
    }

    if other != owner { open = open.without(Region.of(crown.cells).widened()) }
  }

  open
}

// The first crown that a leaf of the owner's here would collide with in wind.
pub fn first_hit(canopy: Canopy, owner: Int, cell: Cell) -> Int? {
  require 0 <= owner < canopy.crowns.size
  claim (result is not none) == hits_any(canopy, owner, cell, :wind)
  claim if result is some(first) {
    0 <= first < canopy.crowns.size
      and hits(canopy, owner, cell, first, :wind)
      and every earlier in 0..first { not hits(canopy, owner, cell, earlier, :wind) }
  }

  landing = cell.step(canopy.crowns[owner].tree.sway)
  for other, crown in canopy.crowns {
    is_hit = crown.cells.any(leaf => leaf.step(crown.tree.sway).distance(landing) <= 1)
    if is_hit and other != owner { return other }
  }

  none
}

// A leaf of the owner's here would collide with that other crown, as it's now shaded.
pub spec fn hits(canopy: Canopy, owner: Int, cell: Cell, other: Int, weather: Weather) -> Bool {
  require 0 <= owner < canopy.crowns.size and 0 <= other < canopy.crowns.size

  other != owner and any leaf in canopy.crowns[other].cells {
    meet(weather, canopy.crowns[other].tree.sway, leaf, canopy.crowns[owner].tree.sway, cell)
  }
}

pub spec fn hits_any(canopy: Canopy, owner: Int, cell: Cell, weather: Weather) -> Bool {
  require 0 <= owner < canopy.crowns.size

  any other in 0..canopy.crowns.size { hits(canopy, owner, cell, other, weather) }
}

pub spec fn is_calm_sky(canopy: Canopy, owner: Int, cell: Cell) -> Bool {
  require 0 <= owner < canopy.crowns.size

  cell.is_within(canopy.side) and not hits_any(canopy, owner, cell, :calm)
}

pub spec fn could_grow_in_calm(canopy: Canopy, owner: Int, grown: Crown) -> Bool {
  require 0 <= owner < canopy.crowns.size

  canopy.crowns[owner].is_part_of(grown) and every cell in grown.cells {
    canopy.has_leaf(owner, cell) or is_calm_sky(canopy, owner, cell)
  }
}
