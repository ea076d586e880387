import random
import ../test_helpers/exhaustive
import ../test_helpers/sketches { muddled }
import ./crown { Tree }
import ./grid { Direction }
import ./trail

fn cells_of(canopy: Canopy) -> List<List<Cell>> {
  canopy.crowns.map(crown => exhaustive.in_order(crown.cells))
}

test "a shading is a decoy just when a plain check says so" {
  var rng = random.new(1), decoys = 0
  for _ in 0..1000 {
    grove = trail.stops[rng.below(5)].grove
    shaded = muddled(grove, rng.below(100), edit rng)
    expect is_decoy(shaded) == exhaustive.is_decoy(grove, cells_of(shaded))
    if is_decoy(shaded) { decoys += 1 }
  }

  expect decoys > 20
}

test "a decoy is found just when an exhaustive search finds any" {
  var rng = random.new(1), with_decoy = 0, only_solvable = 0
  for _ in 0..600 {
    trees = rng.sample(Region.frame(4).cells(), rng.between(2, 3)).map(trunk => {
      Tree { trunk, size: rng.between(2, 6), sway: Direction.all[rng.below(4)] }
    })

    grove = Grove.of(4, trees) else panic("a sample repeats a cell")
    all = exhaustive.decoys(grove)
    if find(grove) is some(found) {
      expect all.has(cells_of(found))
      with_decoy += 1
    } else {
      expect all.is_empty()
      if not exhaustive.solutions(grove).is_empty() { only_solvable += 1 }
    }
  }

  expect with_decoy > 50 and only_solvable > 20
}

test "the search gives up when its tries run out" {
  headwind = trail.stops[1].grove
  expect find(headwind, tries: 5) is none and find(headwind, tries: 50) is not none
}
