// A decoy is a shading that would solve its grove if there were no wind. A grove that has none can
// be solved without looking at an arrow.
import ./canopy { Canopy }
import ./collisions { Collision, is_real }
import ./grid { Cell }
import ./grove { Grove }
import ./region { Region }
import ./sky

pub spec fn falls_only_in_wind(canopy: Canopy) -> Bool {
  (every crown in canopy.crowns { crown.cells.size == crown.tree.size })
    and (every it: Collision { not (it.weather == :calm and is_real(canopy.crowns, it)) })
    and any it: Collision { it.weather == :wind and is_real(canopy.crowns, it) }
}

pub spec fn has_decoy(grove: Grove) -> Bool {
  opaque
  any shading: Canopy { shading.is_of(grove) and falls_only_in_wind(shading) }
}

pub fn is_decoy(canopy: Canopy) -> Bool {
  claim result == falls_only_in_wind(canopy)

  // The harm to rule out: being told that something goes wrong when you've won.
  claim not (result and canopy.is_solution())

  if not canopy.crowns.all(crown => crown.is_full()) { return false }
  found = collisions.find(canopy.crowns)
  not found.is_empty() and found.all(it => it.weather == :wind)
}

// A few large groves would take seconds to search, and it's quicker to plant another.
const most_tries = 1000

// There's none if the grove has no decoy, or if none turned up in so many tries.
pub fn find(grove: Grove, tries: Int = most_tries) -> Canopy? {
  claim if result is some(found) {
    found.is_of(grove) and falls_only_in_wind(found) and has_decoy(grove)
  }

  bare = Canopy(grove)
  open = List.filled_by(grove.trees.size, owner => sky.calm_sky(bare, owner))
  var tries_left = tries
  search(bare, open, edit tries_left)
}

// Tries each way to finish the crowns in calm, where `open` has the cells that each may still take.
// It goes on with the tree that has the fewest to spare, since that one shows a dead end soonest.
fn search(take canopy: Canopy, take open: List<Region>, edit tries_left: Int) -> Canopy? {
  claim if result is some(found) {
    falls_only_in_wind(found) and every grove: Grove {
      if (old canopy).is_of(grove) { found.is_of(grove) }
    }
  }

  if tries_left <= 0 { return none }
  tries_left -= 1

  var tightest: Int? = none, fewest_spare = Int.max_value()
  for owner, crown in canopy.crowns {
    if crown.is_full() { continue }
    open[owner] = sky.room_within(crown, open[owner])
    spare = open[owner].size() - crown.missing()
    if spare < 0 { return none }
    if spare < fewest_spare { (tightest, fewest_spare) = (owner, spare) }
  }

  owner = tightest else return if is_decoy(canopy) { canopy } else { none }
  beside = Region.of(canopy.crowns[owner].cells).widened().within(open[owner])
  cell = try beside.cells().min_by(it => cost_to_others(open, owner, it))
  var grown = copy canopy
  grown.grow(owner, cell)
  crowded = Region.at(cell).widened()
  left = List.filled_by(open.size, i => if i == owner { open[i] } else { open[i].without(crowded) })
  if search(grown, left, edit tries_left) is some(found) { return found }

  open[owner] = open[owner].without(Region.at(cell))
  search(canopy, open, edit tries_left)
}

// How many cells the other trees would lose to a leaf here.
fn cost_to_others(open: [Region], owner: Int, cell: Cell) -> Int {
  crowded = Region.at(cell).widened()
  open.sum(room => room.within(crowded).size()) - open[owner].within(crowded).size()
}
