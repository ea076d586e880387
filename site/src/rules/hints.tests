import random
import ../test_helpers/sketches { muddled, planted }
import ./planting { Spread }
import ./stroke { Stroke }
import ./trail

fn follow_hints(edit shaded: Canopy) {
  for _ in 0..2 * shaded.side * shaded.side {
    hint = next(shaded) else break
    tap = Stroke.begin(edit shaded, hint.leaf().owner, hint.leaf().cell)
      else panic("it was refused")
    tap.finish(edit shaded)
  }
}

test "tapping each hinted cell solves any grove of the trail, from any muddle" (
  seed: u32,
  scribbles: u8,
) {
  var rng = random.new(seed)
  var shaded = muddled(trail.stops[rng.below(trail.stops.size)].grove, scribbles, edit rng)
  follow_hints(edit shaded)
  expect shaded.is_solved() and next(shaded) is none
}

test "tapping each hinted cell solves a wild grove, whether it's bare or muddled" {
  seed = each(1..=12)
  var rng = random.new(seed)
  wild = planting.plant(each(Spread.all), seed)
  for scribbles in [0, 10, 40, 250] {
    var shaded = muddled(wild, scribbles, edit rng)
    follow_hints(edit shaded)
    expect shaded.is_solved() and next(shaded) is none
  }
}

test "a grove that has no solution, or several, gets no hint" {
  expect next(planted(each("99↑ .\n. .", "2↑ .\n. ."))) is none
}
