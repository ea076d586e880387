// Points out a leaf that's wrong, or else the simplest step that comes next.
import ./canopy { Canopy }
import ./collisions { Leaf }
import ./reasoning { Deduction }
import ./solutions { leads_to, solves }

pub type Hint = prune(Leaf) | grow(Deduction)

// There's none once the grove is solved, or if reasoning can't solve it.
pub fn next(canopy: Canopy) -> Hint? {
  // A hint never misleads.
  claim every solution: Canopy {
    if solves(solution, canopy.grove()) and result is some(hint) {
      match hint {
        :prune(leaf) =>
          canopy.has_leaf(leaf.owner, leaf.cell) and not solution.has_leaf(leaf.owner, leaf.cell)
        :grow(step) => leads_to(canopy, solution) and solution.has_leaf(step.owner, step.cell)
      }
    }
  }

  solution = try reasoning.solve(canopy.grove())
  for owner, crown in canopy.crowns {
    cell = crown.cells.last_where(it => not solution.crowns[owner].cells.has(it)) else continue
    return Hint.prune(Leaf { owner, cell })
  }

  steps = reasoning.deductions(canopy)
  Hint.grow(try steps.min_by(step => step.room.size() + step.yielded.size()))
}

// The cell that the hint is about, and whose it is.
pub fn Hint.leaf(self) -> Leaf {
  match self {
    :prune(leaf) => leaf
    :grow(step) => Leaf { owner: step.owner, cell: step.cell }
  }
}
