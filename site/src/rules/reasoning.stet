// Solves a grove as a person would, by steps that need no guessing. A grove that can be finished
// this way has just one solution, since each step holds in every solution.
import ./canopy { Canopy, solution_leaves_are_clear }
import ./crown { Crown }
import ./grid { Cell, Direction }
import ./grove { Grove, longest_side }
import ./region { Region, size_counts_cells }
import ./sky { open_sky, shadow }
import ./solutions {
  has_one_solution, is_only_solution, leads_to, solution_leads_only_to_itself, solves,
}

part proofs/reasoning

// The crown can't reach its size without `cell`. `room` has the cells that it could still take, and
// `yielded` those that it can't take only because a neighbor would then have too few.
pub data Deduction { owner: Int, cell: Cell, room: Region, yielded: Region }

// What's known of one crown: the cells that it has, and those that it has or may yet take.
type Prospect { size: Int, sway: Direction, shaded: Region, room: Region }

fn prospects(canopy: Canopy) -> List<Prospect> {
  claim result.size == canopy.crowns.size
  claim every owner, prospect in result { prospect.describes(canopy, owner) }

  frame = Region.frame(canopy.side)
  List.filled_by(canopy.crowns.size, owner => prospect_of(canopy, frame, owner))
}

fn prospect_of(canopy: Canopy, frame: Region, owner: Int) -> Prospect {
  require 0 <= owner < canopy.crowns.size
  proved require frame == Region.frame(canopy.side)
  claim result.describes(canopy, owner)

  tree = canopy.crowns[owner].tree
  shaded = Region.of(canopy.crowns[owner].cells)
  open = open_sky(frame, canopy.crowns, owner, tree.sway)
  prove every crown: Crown {
    if canopy.could_grow_to(owner, crown) {
      shaded.share_of(crown.cells) == shaded.size() and shaded.is_rooted(crown, open)
    }
  } by {
    size_counts_cells(shaded, crown.cells)
  }

  Prospect { size: tree.size, sway: tree.sway, shaded, room: open }.denied(Region())
}

// Takes cells out of the room, along with any that are then too far away to reach.
fn Prospect.denied(self, cells: Region) -> Prospect {
  claim every crown: Crown {
    if @allows(crown) and avoids(crown, cells) { result.allows(crown) }
  }

  Prospect { ..self, room: @shaded.spread(@room.without(cells), @size - @shaded.size()) }
}

fn Prospect.can_spare(self, cells: Region) -> Bool {
  claim every crown: Crown {
    if @allows(crown) and avoids(crown, cells) and crown.cells.size == @size { result }
  }

  @room.within(cells).is_empty() or @denied(cells).has_enough_room()
}

fn Prospect.has_enough_room(self) -> Bool {
  claim every crown: Crown {
    if @allows(crown) and crown.cells.size == @size { result }
  }

  prove every crown: Crown {
    if @allows(crown) { crown.cells.size <= @room.size() }
  } by {
    size_counts_cells(@room, crown.cells)
  }

  @room.size() >= @size
}

fn Prospect.unshaded(self) -> Region { @room.without(@shaded) }

// Has each tree give up the cells that would leave another with too little room. Returns whether
// any did.
fn yield_to_neighbors(edit all: List<Prospect>) -> Bool {
  claim every solution: Canopy {
    if all_allow(old all, solution) { all_allow(all, solution) }
  }

  claim are_shaded_alike(old all, all)

  before = copy all
  for owner, prospect in before {
    invariant every solution: Canopy {
      if all_allow(before, solution) { all_allow(all, solution) }
    }

    greedy = prospect.unshaded().cells().filter(cell => starves_another(before, owner, cell))
    all[owner] = prospect.denied(Region.of(greedy))
  }

  all != before
}

fn starves_another(all: [Prospect], owner: Int, cell: Cell) -> Bool {
  claim every solution: Canopy {
    if result and all_allow(all, solution) { not solution.has_leaf(owner, cell) }
  }

  for other, prospect in all {
    if other == owner { continue }
    forbidden = shadow(cell, all[owner].sway, prospect.sway)
    prove every solution: Canopy {
      if all_allow(all, solution) and solution.has_leaf(owner, cell) {
        avoids(solution.crowns[other], forbidden)
      }
    } by {
      solution_avoids_shadow(solution, owner, cell, other, forbidden)
    }

    if not prospect.can_spare(forbidden) { return true }
  }

  false
}

// The simplest steps that can be taken now. They mean nothing if the shading has a mistake in it.
pub fn deductions(canopy: Canopy) -> List<Deduction> {
  claim every solution: Canopy {
    if leads_to(canopy, solution) {
      every step in result { solution.has_leaf(step.owner, step.cell) }
    }
  }

  claim every step in result {
    0 <= step.owner < canopy.crowns.size and canopy.crowns[step.owner].is_beside(step.cell)
  }

  at_first = prospects(canopy)
  prove every solution: Canopy {
    if leads_to(canopy, solution) { all_allow(at_first, solution) }
  } by {
    first_prospects_allow(canopy, at_first, solution)
  }

  var narrowed = copy at_first
  loop {
    // Yielding never rules out a solution.
    invariant every solution: Canopy {
      if leads_to(canopy, solution) { all_allow(narrowed, solution) }
    }

    invariant are_shaded_alike(at_first, narrowed)

    found = needed_cells(at_first, narrowed)
    if not found.is_empty() or not yield_to_neighbors(edit narrowed) { return found }
  }
}

fn needed_cells(at_first: [Prospect], narrowed: [Prospect]) -> List<Deduction> {
  claim every solution: Canopy {
    if all_allow(narrowed, solution) {
      every step in result { solution.has_leaf(step.owner, step.cell) }
    }
  }

  claim every step in result {
    0 <= step.owner < narrowed.size
      and step.cell.is_within(longest_side)
      and narrowed[step.owner].shaded.touches(step.cell)
      and not narrowed[step.owner].shaded.holds(step.cell)
  }

  var found = List<Deduction>()
  for owner, prospect in narrowed {
    room = prospect.unshaded()
    yielded = at_first[owner].room.without(prospect.room)
    for cell in prospect.shaded.widened().within(room).cells() {
      if not prospect.can_spare(Region.at(cell)) {
        found.push(Deduction { owner, cell, room, yielded })
      }
    }
  }

  found
}

// How far reasoning gets. `doubt` counts the spare cells in the trees' rooms at that point, and
// `hard_rounds` the times that a tree had to yield before anything could be shaded.
pub data Outcome { canopy: Canopy, doubt: Int, hard_rounds: Int }

pub fn work_out(take canopy: Canopy) -> Outcome {
  claim every grove: Grove {
    if (old canopy).is_of(grove) { result.canopy.is_of(grove) }
  }

  claim every solution: Canopy {
    if leads_to(old canopy, solution) { leads_to(result.canopy, solution) }
  }

  var hard_rounds = 0
  loop {
    steps = deductions(canopy)
    var has_grown = false
    for step in steps {
      if canopy.grow(step.owner, step.cell) { has_grown = true }
    }

    if not has_grown { break }
    if steps.any(step => not step.yielded.is_empty()) { hard_rounds += 1 }
  }

  doubt = prospects(canopy).sum(prospect => prospect.room.size() - prospect.size)
  Outcome { canopy, doubt, hard_rounds }
}

// There's none unless reasoning alone can finish the grove.
pub fn solve(grove: Grove) -> Canopy? {
  claim if result is some(found) { is_only_solution(found, grove) and has_one_solution(grove) }

  found = work_out(Canopy(grove)).canopy
  if not found.is_solved() { return none }
  prove every other: Canopy {
    if solves(other, grove) { leads_to(found, other) and leads_to(other, found) }
  } by {
    solution_leads_only_to_itself(found, other)
  }

  found
}
