// What it is to solve a grove, and for a grove to have just one solution. Only claims use these.
import ./canopy { Canopy }
import ./grove { Grove }

pub spec fn solves(solution: Canopy, grove: Grove) -> Bool {
  solution.is_of(grove) and solution.is_solution()
}

// The canopy can be grown into this solution, with no pruning.
pub spec fn leads_to(canopy: Canopy, solution: Canopy) -> Bool {
  solution.is_solution()
    and solution.side == canopy.side
    and solution.crowns.size == canopy.crowns.size
    and every i, crown in canopy.crowns { crown.is_part_of(solution.crowns[i]) }
}
