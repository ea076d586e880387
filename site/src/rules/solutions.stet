// What it is to solve a grove, and for a grove to have just one solution. Only claims use these.
import ./canopy { Canopy }
import ./grid { Cell }
import ./grove { Grove }

pub spec fn solves(solution: Canopy, grove: Grove) -> Bool {
  solution.is_of(grove) and solution.is_solution()
}

// The canopy can be grown into this solution, with no pruning.
pub spec fn leads_to(canopy: Canopy, solution: Canopy) -> Bool {
  solution.is_solution()
    and solution.side == canopy.side
    and solution.crowns.size == canopy.crowns.size
    and every i, crown in canopy.crowns { crown.is_part_of(solution.crowns[i]) }
}

pub spec fn has_one_solution(grove: Grove) -> Bool {
  opaque
  any solution: Canopy { is_only_solution(solution, grove) }
}

// Two solutions are the same if they differ only in the order in which their leaves grew.
pub spec fn is_only_solution(solution: Canopy, grove: Grove) -> Bool {
  solves(solution, grove) and every other: Canopy {
    if solves(other, grove) { leads_to(solution, other) and leads_to(other, solution) }
  }
}

pub proof fn solution_leads_only_to_itself(solution: Canopy, other: Canopy) {
  require solution.is_solution() and leads_to(solution, other)
  claim leads_to(other, solution)

  prove every i, crown in other.crowns { crown.is_part_of(solution.crowns[i]) } by {
    pigeonhole(solution.crowns[i].cells, cell => cell, crown.cells)
  }
}

pub proof fn next_leaf_can_grow(canopy: Canopy, solution: Canopy, owner: Int, cell: Cell) {
  require leads_to(canopy, solution) and solution.has_leaf(owner, cell)
  require canopy.crowns[owner].is_beside(cell)
  claim canopy.may_take(owner, cell)

  pigeonhole(canopy.crowns[owner].cells, it => it, solution.crowns[owner].cells)
}
