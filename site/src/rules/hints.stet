// Points out a leaf that's wrong, or else the simplest step that comes next.
import ./canopy { Canopy }
import ./collisions { Leaf }
import ./reasoning { Deduction }
import ./solutions { leads_to, next_leaf_can_grow, solves }

pub type Hint = prune(Leaf) | grow(Deduction)

// There's none once the grove is solved, or if reasoning can't solve it.
pub fn next(canopy: Canopy) -> Hint? {
  // A hint never misleads.
  claim every solution: Canopy {
    if solves(solution, canopy.grove()) and result is some(hint) {
      match hint {
        :prune(leaf) =>
          canopy.has_leaf(leaf.owner, leaf.cell) and not solution.has_leaf(leaf.owner, leaf.cell)
        :grow(step) => leads_to(canopy, solution) and solution.has_leaf(step.owner, step.cell)
      }
    }
  }

  // Nor does it ask for a move that would be refused.
  claim if result is some(:prune(leaf)) {
    canopy.has_leaf(leaf.owner, leaf.cell) and leaf.cell != canopy.crowns[leaf.owner].tree.trunk
  }

  claim if result is some(:grow(step)) {
    0 <= step.owner < canopy.crowns.size and canopy.may_take(step.owner, step.cell)
  }

  solution = try reasoning.solve(canopy.grove())
  for owner, crown in canopy.crowns {
    cell = crown.cells.last_where(it => not solution.crowns[owner].cells.has(it)) else continue
    return Hint.prune(Leaf { owner, cell })
  }

  steps = reasoning.deductions(canopy)
  prove leads_to(canopy, solution)
  prove every step in steps { canopy.may_take(step.owner, step.cell) } by {
    next_leaf_can_grow(canopy, solution, step.owner, step.cell)
  }

  Hint.grow(try steps.min_by(step => step.room.size() + step.yielded.size()))
}

// The cell that the hint is about, and whose it is.
pub fn Hint.leaf(self) -> Leaf {
  match self {
    :prune(leaf) => leaf
    :grow(step) => Leaf { owner: step.owner, cell: step.cell }
  }
}
