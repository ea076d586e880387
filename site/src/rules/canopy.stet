// A grove with the player's shading on it, and the moves that change the shading.
import ./collisions {
  Collision, Leaf, Weather, clash, clashes_are_collisions, is_clear, is_real, meet,
}
import ./crown { Crown, is_moved, is_pruned }
import ./grid { Cell }
import ./grove { Grove, Side }

pub type Canopy { pub readonly side: Side, pub readonly crowns: List<Crown> }
  // In still air, every crown is inside the frame.
  claim every crown in @crowns {
    every cell in crown.cells { cell.is_within(@side) }
  }
  // No two crowns have a cell in common.
  claim every later, crown in @crowns {
    every earlier in 0..later {
      every cell in crown.cells { not @crowns[earlier].cells.has(cell) }
    }
  }

pub fn Canopy.new(grove: Grove) -> Canopy {
  claim result.is_of(grove)
  claim every i, tree in grove.trees { result.crowns[i].cells == [tree.trunk] }

  Canopy { side: grove.side, crowns: grove.trees.map(tree => Crown(tree)) }
}

// Whether it's a shading of this puzzle.
pub spec fn Canopy.is_of(self, grove: Grove) -> Bool {
  @side == grove.side
    and @crowns.size == grove.trees.size
    and every i, tree in grove.trees { @crowns[i].tree == tree }
}

pub fn Canopy.grove(self) -> Grove {
  claim @is_of(result)

  Grove.of(@side, @crowns.map(crown => crown.tree)) else never
}

pub spec fn Canopy.has_leaf(self, owner: Int, cell: Cell) -> Bool {
  0 <= owner < @crowns.size and @crowns[owner].cells.has(cell)
}

pub fn Canopy.owner_of(self, cell: Cell) -> Int? {
  claim every owner: Int { (result == owner) == @has_leaf(owner, cell) }

  @crowns.find_where(crown => crown.cells.has(cell))
}

// Shading may make crowns collide, since that's for the player to notice and mend. But it can't
// take a cell from another crown.
pub spec fn Canopy.may_take(self, owner: Int, cell: Cell) -> Bool {
  require 0 <= owner < @crowns.size

  is_sky = cell.is_within(@side) and every other in @crowns { not other.cells.has(cell) }
  is_short = @crowns[owner].cells.size < @crowns[owner].tree.size
  is_sky and is_short and @crowns[owner].is_beside(cell)
}

pub fn Canopy.can_grow(self, owner: Int, cell: Cell) -> Bool {
  require 0 <= owner < @crowns.size
  claim result == @may_take(owner, cell)

  crown = @crowns[owner]
  cell.is_within(@side) and @owner_of(cell) is none and crown.borders(cell) and not crown.is_full()
}

pub fn Canopy.grow(edit self, owner: Int, cell: Cell) -> ignorable Bool {
  claim result == old @can_grow(owner, cell)
  claim if result {
    @crowns[owner].cells == old @crowns[owner].cells + [cell]
  } else {
    identical(self, old self)
  }

  claim changes_only(owner, old self, self)

  @can_grow(owner, cell) and @crowns[owner].grow(cell)
}

pub fn Canopy.prune(edit self, owner: Int, cell: Cell) {
  claim is_pruned(old @crowns[owner], cell, @crowns[owner])
  claim changes_only(owner, old self, self)

  @crowns[owner] = @crowns[owner].without(cell)
}

// A leaf can go to any sky in the frame, so long as its crown is then still in one piece.
pub spec fn Canopy.may_move(self, owner: Int, from: Cell, to: Cell) -> Bool {
  require 0 <= owner < @crowns.size

  is_sky = to.is_within(@side) and every other in @crowns { not other.cells.has(to) }
  is_sky and any after: Crown { is_moved(@crowns[owner], from, to, after) }
}

pub fn Canopy.move_leaf(edit self, owner: Int, from: Cell, to: Cell) -> Bool {
  require 0 <= owner < @crowns.size
  claim result == old @may_move(owner, from, to)
  claim if result {
    is_moved(old @crowns[owner], from, to, @crowns[owner])
  } else {
    identical(self, old self)
  }

  claim changes_only(owner, old self, self)

  if not to.is_within(@side) or @owner_of(to) is not none { return false }
  @crowns[owner] = @crowns[owner].with_leaf_moved(from, to) else return false
  true
}

// A change leaves the puzzle as it was set, and the other crowns as they were shaded.
pub spec fn changes_only(owner: Int, before: Canopy, after: Canopy) -> Bool {
  after.side == before.side
    and after.crowns.size == before.crowns.size
    and every i, crown in before.crowns {
      after.crowns[i].tree == crown.tree and (i == owner or after.crowns[i] == crown)
    }
}

// The owner could have a leaf here, inside the frame and with no collision.
pub spec fn Canopy.is_open_to(self, owner: Int, cell: Cell) -> Bool {
  require 0 <= owner < @crowns.size

  cell.is_within(@side) and is_clear(@crowns, owner, @crowns[owner].tree.sway, cell)
}

pub spec fn Canopy.could_grow_to(self, owner: Int, crown: Crown) -> Bool {
  require 0 <= owner < @crowns.size

  @crowns[owner].is_part_of(crown)
    and every cell in crown.cells { @crowns[owner].cells.has(cell) or @is_open_to(owner, cell) }
}

pub fn Canopy.is_bare(self) -> Bool {
  claim result == every crown in @crowns { crown.cells == [crown.tree.trunk] }

  @crowns.all(crown => crown.cells.size == 1)
}

pub spec fn Canopy.is_solution(self) -> Bool {
  has_exact_sizes = every crown in @crowns { crown.cells.size == crown.tree.size }
  keeps_gaps = every collision: Collision { not is_real(@crowns, collision) }
  has_exact_sizes and keeps_gaps
}

pub fn Canopy.is_solved(self) -> Bool {
  claim result == @is_solution()

  @crowns.all(crown => crown.is_full()) and collisions.find(@crowns).is_empty()
}

// The harm to rule out: being told that you've won while any two of your crowns touch.
pub proof fn solved_crowns_never_meet(canopy: Canopy, weather: Weather, a: Leaf, b: Leaf) {
  require canopy.is_solved() and a.owner != b.owner
  require 0 <= a.owner < canopy.crowns.size and canopy.crowns[a.owner].cells.has(a.cell)
  require 0 <= b.owner < canopy.crowns.size and canopy.crowns[b.owner].cells.has(b.cell)
  claim not meet(
    weather,
    canopy.crowns[a.owner].tree.sway,
    a.cell,
    canopy.crowns[b.owner].tree.sway,
    b.cell,
  )

  prove not is_real(canopy.crowns, Collision { weather, first: a, second: b })
  prove not is_real(canopy.crowns, Collision { weather, first: b, second: a })
}

pub proof fn solution_leaves_are_clear(solution: Canopy, owner: Int, cell: Cell) {
  require solution.is_solution() and solution.has_leaf(owner, cell)
  claim solution.is_open_to(owner, cell)

  prove every other, crown in solution.crowns {
    every it in crown.cells {
      other == owner or not clash(crown.tree.sway, it, solution.crowns[owner].tree.sway, cell)
    }
  } by {
    (own, theirs) = (Leaf { owner, cell }, Leaf { owner: other, cell: it })
    if owner < other { clashes_are_collisions(solution.crowns, own, theirs) }
    if other < owner { clashes_are_collisions(solution.crowns, theirs, own) }
  }
}
