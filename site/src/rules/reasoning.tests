import random
import ../test_helpers/exhaustive
import ./crown { Tree }
import ./grove { Grove }

test "whatever is deduced holds in every solution that an exhaustive search finds" {
  var rng = random.new(1), deduced = 0
  for _ in 0..600 {
    trees = rng.sample(Region.frame(4).cells(), rng.between(2, 3)).map(trunk => {
      Tree { trunk, size: rng.between(2, 5), sway: Direction.all[rng.below(4)] }
    })

    grove = Grove.of(4, trees) else panic("a sample repeats a cell")
    canopy = work_out(Canopy(grove)).canopy
    all = exhaustive.solutions(grove)
    if solve(grove) is not none { expect all.size == 1 }
    for solution in all {
      for owner, crown in canopy.crowns {
        expect crown.cells.all(cell => solution[owner].has(cell))
        deduced += crown.cells.size - 1
      }
    }
  }

  expect deduced > 200
}
