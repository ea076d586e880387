import random
import ../exhaustive
import ../sketches { muddled, planted, shading }
import ./grid { Cell }
import ./reasoning
import ./trail

fn cells_of(canopy: Canopy) -> List<List<Cell>> {
  canopy.crowns.map(crown => exhaustive.in_order(crown.cells))
}

test "a shading is a decoy just when a plain check says so" {
  var rng = random.new(1), decoys = 0
  for _ in 0..1000 {
    grove = trail.stops[rng.below(5)].grove
    shaded = muddled(grove, rng.below(100), edit rng)
    expect is_decoy(shaded) == exhaustive.is_decoy(grove, cells_of(shaded))
    if is_decoy(shaded) { decoys += 1 }
  }

  expect decoys > 20
}

test "moving one leaf of Headwind's solution makes a decoy" {
  headwind = trail.stops[1].grove
  solution = reasoning.work_out(Canopy(headwind)).canopy
  decoy = near(solution) else panic("none was found")
  expect (shading(solution), shading(decoy)) == ("aaa./a.../...b/..bb", "aa../aa../...b/..bb")
  expect exhaustive.decoys(headwind).has(cells_of(decoy)) and not is_decoy(solution)
}

test "no decoy is found in a grove that has none, though its trees sway apart" {
  bare = planted(". . . . .\n. 5← . 3→ .\n. . 5↓ . .\n. . . . .\n. . . . 4↓")
  expect exhaustive.decoys(bare.grove()).is_empty()
  expect near(reasoning.work_out(bare).canopy) is none
}
