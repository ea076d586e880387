import random
import ../exhaustive
import ../sketches { muddled, planted }
import ./crown { Tree }
import ./grove { Grove }
import ./trail

test "a tree's room leaves out what the wind would blow into a neighbor" {
  canopy = planted("3→ . . .\n. . . 1←\n. . . .\n. . . .")
  expect room_to_grow(canopy, 0).cells() == []
  calmer = planted("3→ . . .\n. . . 1→\n. . . .\n. . . .")
  expect room_to_grow(calmer, 0).cells()
    == [Cell(1, 0), Cell(2, 0), Cell(0, 1), Cell(1, 1), Cell(0, 2)]
}

// Steps out from the crown once for each cell that it lacks, and asks `collisions` about each leaf.
fn plain_room(canopy: Canopy, owner: Int) -> List<Cell> {
  crown = canopy.crowns[owner]
  var reached = copy crown.cells
  for _ in 0..crown.missing() {
    for next in reached.flat_map(cell => Direction.all.map(way => cell.step(way))) {
      if reached.has(next) or not next.is_within(canopy.side) { continue }
      var trial = copy canopy.crowns
      trial[owner] = Crown(Tree { ..crown.tree, trunk: next })
      if collisions.find(trial).all(it => it.first.owner != owner and it.second.owner != owner) {
        reached.push(next)
      }
    }
  }

  exhaustive.in_order(reached[crown.cells.size..])
}

test "a tree's room is what a plain search reaches" (seed: u32) {
  var rng = random.new(seed)
  canopy = muddled(trail.stops[rng.below(trail.stops.size)].grove, rng.below(40), edit rng)
  for owner in 0..canopy.crowns.size {
    expect room_to_grow(canopy, owner).cells() == plain_room(canopy, owner)
  }
}

test "whatever is deduced holds in every solution that an exhaustive search finds" {
  var rng = random.new(1), deduced = 0
  for _ in 0..600 {
    trees = rng.sample(Region.frame(4).cells(), rng.between(2, 3)).map(trunk => {
      Tree { trunk, size: rng.between(2, 5), sway: Direction.all[rng.below(4)] }
    })

    grove = Grove.of(4, trees) else panic("a sample repeats a cell")
    canopy = work_out(Canopy(grove)).canopy
    all = exhaustive.solutions(grove)
    if solve(grove) is not none { expect all.size == 1 }
    for solution in all {
      for owner, crown in canopy.crowns {
        expect crown.cells.all(cell => solution[owner].has(cell))
        deduced += crown.cells.size - 1
      }
    }
  }

  expect deduced > 200
}
