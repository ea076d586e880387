import random
import ../rules/reach { Reach }
import ../rules/trail
import ../rules/warnings
import ../test_helpers/sketches { muddled }
import ./layout { heading, polar }

fn rect(x: F64, y: F64) -> Rect { Rect { middle: Point(x, y), half: Point(0.4, 0.2) } }

expect free_spot(rect(1.0, 1.0), [rect(2.0, 1.0)], 4) == rect(1.0, 1.0)
expect free_spot(rect(1.0, 1.0), [rect(1.0, 1.0), rect(1.5, 1.5)], 4) == rect(1.0, 0.5)
expect free_spot(rect(1.0, -0.5), [rect(1.0, -0.4)], 4) == rect(1.0, 0.0)

// Points on the rim of a trunk's disk, and round the head of its arrow, as `marks` draws them.
fn inked(at: Point, way: Point) -> List<Point> {
  across = Point(way.y, way.x) * 0.155
  head = [at, at + way * 0.505, at + way * 0.35 + across, at + way * 0.35 - across]
  List.filled_by(16, i => at + polar(F64(i) * 0.4, 0.25)) + head
}

test "every warning gets a label, which covers no number or arrow at any point in a gust" (
  seed: u32,
) {
  var rng = random.new(seed)
  canopy = muddled(trail.stops[rng.below(trail.stops.size)].grove, rng.below(300), edit rng)
  shown = Scene {
    canopy,
    warnings: warnings.find(canopy.crowns),
    is_windy: false,
    is_solved: false,
    reach: Reach.for_room(canopy, 0),
  }

  // This is half of what `label` draws, with its rim.
  half = Point(0.415, 0.185) * label_scale(shown)
  for gust in [0.0, rng.float(), 1.0] {
    moving = Motion { gust }
    spots = labels(shown, moving)
    expect spots.map(it => it.0)
      == shown.warnings.map(it => it.weather).filter(it => it == :wind or gust < 1.0)
    for tree in canopy.grove().trees {
      for point in inked(middle_of(tree.trunk) + moving.shift(tree), heading(tree.sway)) {
        expect spots.all(((_, spot)) => {
          (point.x - spot.middle.x).abs() > half.x or (point.y - spot.middle.y).abs() > half.y
        })
      }
    }
  }
}
