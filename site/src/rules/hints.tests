import random
import ./grid { Cell }
import ./stroke { Stroke }
import ./trail

test "tapping each hinted cell solves any grove of the trail, from any muddle" (
  seed: u32,
  scribbles: u8,
) {
  var rng = random.new(seed)
  var shaded = Canopy(trail.stops[rng.below(trail.stops.size)].grove)
  for _ in 0..scribbles {
    _ = Stroke.begin(edit shaded, none, Cell(rng.below(shaded.side), rng.below(shaded.side)))
  }

  for _ in 0..2 * shaded.side * shaded.side {
    hint = next(shaded) else break
    tap = Stroke.begin(edit shaded, hint.leaf().owner, hint.leaf().cell)
      else panic("it was refused")
    tap.release(edit shaded)
  }

  expect shaded.is_solved() and next(shaded) is none
}
