// The cells that only the wind keeps a tree from.
import ./canopy { Canopy }
import ./collisions { Weather, meet }
import ./crown { Crown }
import ./grid { Cell }
import ./reasoning
import ./region { Region }

// What Room or a hint to grow shows of one tree.
pub data Reach { owner: Int, dotted: Region, barred: Region }

pub fn Reach.new(canopy: Canopy, owner: Int, dotted: Region) -> Reach {
  Reach { owner, dotted, barred: barred_cells(canopy, owner) }
}

// The cells that Room would offer were there no wind, but where a leaf would collide in it.
pub fn barred_cells(canopy: Canopy, owner: Int) -> Region {
  require 0 <= owner < canopy.crowns.size

  crown = canopy.crowns[owner]
  open = reasoning.open_sky(Region.frame(canopy.side), canopy.crowns, owner, crown.tree.sway)
  room_within(crown, calm_sky(canopy, owner)).without(open)
}

// The open cells that the crown could grow to over open cells.
pub fn room_within(crown: Crown, open: Region) -> Region {
  shaded = Region.of(crown.cells)
  shaded.spread(open, crown.missing()).without(shaded)
}

// Where the owner could have a leaf if the air were always still.
pub fn calm_sky(canopy: Canopy, owner: Int) -> Region {
  var open = Region.frame(canopy.side)
  for other, crown in canopy.crowns {
    if other != owner { open = open.without(Region.of(crown.cells).widened()) }
  }

  open
}

// The first crown that a leaf of the owner's here would collide with in wind.
pub fn first_hit(canopy: Canopy, owner: Int, cell: Cell) -> Int? {
  require 0 <= owner < canopy.crowns.size

  landing = cell.step(canopy.crowns[owner].tree.sway)
  for other, crown in canopy.crowns {
    is_hit = crown.cells.any(leaf => leaf.step(crown.tree.sway).distance(landing) <= 1)
    if is_hit and other != owner { return other }
  }

  none
}
