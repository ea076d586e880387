// What the page shows of one tree: the cells that it can grow to, and those that the wind bars.
import ./canopy { Canopy, solution_leaves_are_clear }
import ./crown { Crown }
import ./grid { Cell }
import ./hints { Hint }
import ./region { Region }
import ./sky { calm_sky, hits, hits_any, is_calm_sky, open_sky, room_within }
import ./solutions { leads_to }

// The picture, the news and the cursor all read this, so they agree.
pub data Reach { owner: Int, dotted: Region, barred: Region }

// Room dots every cell that the tree can grow to.
pub fn Reach.for_room(canopy: Canopy, owner: Int) -> Reach {
  Reach { owner, dotted: room_to_grow(canopy, owner), barred: barred_cells(canopy, owner) }
}

// A hint to grow leaves out the cells that it crosses, and a hint to prune shows no reach.
pub fn Reach.for_hint(canopy: Canopy, hint: Hint) -> Reach? {
  :grow(step) = hint else return none
  Reach { owner: step.owner, dotted: step.room, barred: barred_cells(canopy, step.owner) }
}

// The cells that this crown could still grow to without hitting what's shaded now.
pub fn room_to_grow(canopy: Canopy, owner: Int) -> Region {
  require 0 <= owner < canopy.crowns.size
  spec shaded = canopy.crowns[owner].cells

  // No cell of the room would collide.
  claim every cell: Cell {
    if result.holds(cell) { canopy.is_open_to(owner, cell) and not shaded.has(cell) }
  }

  // None that the crown could take is left out.
  claim every crown: Crown {
    if canopy.could_grow_to(owner, crown) {
      every cell in crown.cells { shaded.has(cell) or result.holds(cell) }
    }
  }

  room_within(canopy.crowns[owner], open_to(canopy, owner))
}

// The cells that Room would offer were there no wind, but where a leaf would collide in it.
pub fn barred_cells(canopy: Canopy, owner: Int) -> Region {
  require 0 <= owner < canopy.crowns.size

  // A leaf on a barred cell would be clear in calm, and not in wind.
  claim every cell: Cell {
    if result.holds(cell) {
      is_calm_sky(canopy, owner, cell)
        and not canopy.has_leaf(owner, cell)
        and hits_any(canopy, owner, cell, :wind)
    }
  }

  // None is left out that the crown could grow to in calm.
  claim every grown: Crown {
    if could_grow_in_calm(canopy, owner, grown) {
      every cell in grown.cells {
        if hits_any(canopy, owner, cell, :wind) {
          canopy.has_leaf(owner, cell) or result.holds(cell)
        }
      }
    }
  }

  claim if canopy.crowns[owner].is_full() { result.is_empty() }

  // The harm to rule out: being warned off a cell that the tree needs, when no leaf is wrong.
  claim every solution: Canopy {
    if leads_to(canopy, solution) {
      every cell in solution.crowns[owner].cells { not result.holds(cell) }
    }
  }

  open = open_to(canopy, owner)
  prove every solution: Canopy {
    if leads_to(canopy, solution) {
      every cell in solution.crowns[owner].cells { open.holds(cell) }
    }
  } by {
    prove every cell in solution.crowns[owner].cells { canopy.is_open_to(owner, cell) } by {
      solution_leaves_are_clear(solution, owner, cell)
    }
  }

  room_within(canopy.crowns[owner], calm_sky(canopy, owner)).without(open)
}

// Where the owner could have a leaf in both weathers.
fn open_to(canopy: Canopy, owner: Int) -> Region {
  require 0 <= owner < canopy.crowns.size
  claim every cell: Cell { result.holds(cell) == canopy.is_open_to(owner, cell) }

  open_sky(Region.frame(canopy.side), canopy.crowns, owner, canopy.crowns[owner].tree.sway)
}

// The first crown that a leaf of the owner's here would collide with in wind.
pub fn first_hit(canopy: Canopy, owner: Int, cell: Cell) -> Int? {
  require 0 <= owner < canopy.crowns.size
  claim (result is not none) == hits_any(canopy, owner, cell, :wind)
  claim if result is some(first) {
    0 <= first < canopy.crowns.size
      and hits(canopy, owner, cell, first, :wind)
      and every earlier in 0..first { not hits(canopy, owner, cell, earlier, :wind) }
  }

  landing = cell.step(canopy.crowns[owner].tree.sway)
  for other, crown in canopy.crowns {
    is_hit = crown.cells.any(leaf => leaf.step(crown.tree.sway).distance(landing) <= 1)
    if is_hit and other != owner { return other }
  }

  none
}

pub spec fn could_grow_in_calm(canopy: Canopy, owner: Int, grown: Crown) -> Bool {
  require 0 <= owner < canopy.crowns.size

  canopy.crowns[owner].is_part_of(grown) and every cell in grown.cells {
    canopy.has_leaf(owner, cell) or is_calm_sky(canopy, owner, cell)
  }
}
