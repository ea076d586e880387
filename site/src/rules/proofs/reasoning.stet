// Why the reasoning never rules out a solution.
part of reasoning

// This crown is still a way for the tree to grow.
spec fn Prospect.allows(self, crown: Crown) -> Bool {
  @size == crown.tree.size
    and @sway == crown.tree.sway
    and @shaded.holds(crown.tree.trunk)
    and @shaded.share_of(crown.cells) == @shaded.size()
    and @room.covers(crown)
}

spec fn Prospect.describes(self, canopy: Canopy, owner: Int) -> Bool {
  opaque

  require 0 <= owner < canopy.crowns.size

  (every cell: Cell { @shaded.holds(cell) == canopy.crowns[owner].cells.has(cell) })
    and (every cell: Cell {
      if @room.holds(cell) { @shaded.holds(cell) or canopy.is_open_to(owner, cell) }
    })
    and every crown: Crown {
      if canopy.could_grow_to(owner, crown) { @allows(crown) }
    }
}

spec fn all_allow(all: [Prospect], solution: Canopy) -> Bool {
  solution.is_solution()
    and all.size == solution.crowns.size
    and every i, prospect in all { prospect.allows(solution.crowns[i]) }
}

spec fn are_shaded_alike(before: [Prospect], after: [Prospect]) -> Bool {
  after.size == before.size and every i, prospect in before { after[i].shaded == prospect.shaded }
}

spec fn avoids(crown: Crown, cells: Region) -> Bool {
  every cell in crown.cells { not cells.holds(cell) }
}

proof fn solution_avoids_shadow(
  solution: Canopy,
  owner: Int,
  cell: Cell,
  other: Int,
  forbidden: Region,
) {
  require solution.is_solution() and solution.has_leaf(owner, cell)
  require 0 <= other < solution.crowns.size and other != owner
  require forbidden
    == shadow(cell, solution.crowns[owner].tree.sway, solution.crowns[other].tree.sway)
  claim avoids(solution.crowns[other], forbidden)

  prove every it in solution.crowns[other].cells { not forbidden.holds(it) } by {
    solution_leaves_are_clear(solution, other, it)
  }
}

proof fn first_prospects_allow(canopy: Canopy, all: [Prospect], solution: Canopy) {
  require leads_to(canopy, solution) and all.size == canopy.crowns.size
  require every owner, prospect in all { prospect.describes(canopy, owner) }
  claim all_allow(all, solution)

  prove every owner, crown in solution.crowns { canopy.could_grow_to(owner, crown) } by {
    prove every cell in crown.cells { canopy.is_open_to(owner, cell) } by {
      solution_leaves_are_clear(solution, owner, cell)
    }
  }
}
