import random
import ../exhaustive
import ../sketches { planted }
import ./crown { Tree }
import ./grove { Grove }

test "a tree's room leaves out what the wind would blow into a neighbor" {
  canopy = planted("3→ . . .\n. . . 1←\n. . . .\n. . . .")
  expect room_to_grow(canopy, 0).cells() == []
  calmer = planted("3→ . . .\n. . . 1→\n. . . .\n. . . .")
  expect room_to_grow(calmer, 0).cells()
    == [Cell(1, 0), Cell(2, 0), Cell(0, 1), Cell(1, 1), Cell(0, 2)]
}

test "whatever is deduced holds in every solution that an exhaustive search finds" {
  var rng = random.new(1), deduced = 0
  for _ in 0..600 {
    trees = rng.sample(Region.frame(4).cells(), rng.between(2, 3)).map(trunk => {
      Tree { trunk, size: rng.between(2, 5), sway: Direction.all[rng.below(4)] }
    })

    grove = Grove.of(4, trees) else panic("a sample repeats a cell")
    canopy = work_out(Canopy(grove)).canopy
    for solution in exhaustive.solutions(grove) {
      for owner, crown in canopy.crowns {
        expect crown.cells.all(cell => solution[owner].has(cell))
        deduced += crown.cells.size - 1
      }
    }
  }

  expect deduced > 200
}
