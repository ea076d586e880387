// A decoy is a shading that would solve its grove if there were no wind. A grove that has none can
// be solved without looking at an arrow.
import ./barring
import ./canopy { Canopy }
import ./collisions

pub fn is_decoy(canopy: Canopy) -> Bool {
  if not canopy.crowns.all(crown => crown.is_full()) { return false }
  found = collisions.find(canopy.crowns)
  not found.is_empty() and found.all(it => it.weather == :wind)
}

// Looks for a decoy that moves just one of the solution's leaves, so it may miss one that's further
// away.
pub fn near(solution: Canopy) -> Canopy? {
  for owner, crown in solution.crowns {
    for leaf in crown.cells {
      var pruned = solution
      pruned.prune(owner, leaf)
      for cell in barring.barred_cells(pruned, owner).cells() {
        var moved = pruned
        if moved.grow(owner, cell) and is_decoy(moved) { return moved }
      }
    }
  }

  none
}
