// Where a gust piles crowns on one cell, their leaves take turns round it, so that none is hidden.
import browser
import math { tau }
import ../rules/canopy { Canopy }
import ../rules/collisions { Leaf, position }
import ../rules/grid { Cell }
import ./crowns { Leafage }
import ./drawing { Pen, stamp }
import ./layout { middle_of, polar }
import ./motion { Motion, eased }
import ./species

// The leaves that land together, for each cell on which several do.
pub fn piles(canopy: Canopy) -> List<List<Leaf>> {
  var landed = Map<Cell, List<Leaf>>()
  for owner, crown in canopy.crowns {
    for cell in crown.cells {
      landed.get_or_insert(position(crown.tree, cell, :wind), []).push(Leaf { owner, cell })
    }
  }

  landed.values().filter(pile => pile.size > 1)
}

// Each crown gets two tufts, on opposite sides, since a trunk's arrow or tag may cover one.
pub fn draw(pen: Pen, leafage: [Leafage], canopy: Canopy, moving: Motion) {
  if moving.gust <= 0.0 { return }
  for pile in piles(canopy) {
    radius = 0.68 / F64(pile.size) * eased(moving.gust)
    for i, leaf in pile + pile {
      middle = middle_of(leaf.cell) + moving.shift(canopy.crowns[leaf.owner].tree)
      angle = tau * (0.125 + F64(i) / F64(2 * pile.size))
      picture = leafage[Int(species.of(leaf.owner))].sunlit
      stamp(pen, picture, middle + polar(angle, 0.33), angle, radius)
    }
  }
}
