// What the picture shows lags a little behind the game, so that leaves unfold and crowns glide.
import ../rules/canopy { Canopy }
import ../rules/crown { Tree }
import ../rules/grid { Cell }
import ./layout { Point, heading }
import ./scene { Scene }

// One cell's foliage. Its twig comes from `parent`, and `growth` goes from 0 to 1.
pub data Sprig { owner: Int, cell: Cell, parent: Cell, growth: F64 = 0.0 }

// `gust` goes from 0 in still air to 1 in the wind, and `bloom` from 0 to 1 once the grove is
// solved.
pub data Motion {
  seconds: F64 = 0.0,
  gust: F64 = 0.0,
  bloom: F64 = 0.0,
  sprigs: List<Sprig> = [],
  trees: List<Tree> = [],
}

const seconds_to_grow = 0.25
const seconds_to_gust = 0.35
const seconds_to_bloom = 1.6

// With `is_reduced`, everything is at once where it's going, and nothing drifts or sways.
pub fn Motion.advance(edit self, shown: Scene, seconds: F64, is_reduced: Bool) {
  if not is_reduced { @seconds += seconds }
  elapsed = if is_reduced { seconds_to_bloom } else { seconds }
  @gust = ramp(@gust, shown.is_windy, elapsed / seconds_to_gust)
  @bloom = if shown.is_solved { ramp(@bloom, true, elapsed / seconds_to_bloom) } else { 0.0 }
  @grow(shown.canopy, elapsed / seconds_to_grow)
}

fn ramp(level: F64, is_rising: Bool, step: F64) -> F64 {
  if is_rising { min(level + step, 1.0) } else { max(level - step, 0.0) }
}

// How far this tree's crown is from where it rests.
pub fn Motion.shift(self, tree: Tree) -> Point {
  // The breeze crosses the grove, so each tree leans a moment after its neighbor.
  phase = @seconds * 1.1 - F64(tree.trunk.x + tree.trunk.y) * 0.22
  breeze = (0.06 + 0.11 * phase.sin() + 0.02 * (phase * 2.3).sin()) * eased(@bloom)
  heading(tree.sway) * (breeze + (1.0 - breeze) * eased(@gust))
}

fn Motion.grow(edit self, canopy: Canopy, step: F64) {
  // One grove's leaves don't linger in the next.
  trees = canopy.grove().trees
  if trees != @trees { (@trees, @sprigs) = (trees, []) }

  var next = List<Sprig>()
  for owner, crown in canopy.crowns {
    for i, cell in crown.cells {
      parent = crown.cells[..i].first_where(earlier => earlier.shares_side(cell)) else cell
      next.push(Sprig { owner, cell, parent, growth: min(@growth(owner, cell) + step, 1.0) })
    }
  }

  for sprig in @sprigs {
    if sprig.growth > step and not canopy.crowns[sprig.owner].cells.has(sprig.cell) {
      next.push(Sprig { ..sprig, growth: sprig.growth - step })
    }
  }

  @sprigs = next
}

pub fn Motion.growth(self, owner: Int, cell: Cell) -> F64 {
  @sprigs.first_where(sprig => sprig.owner == owner and sprig.cell == cell)?.growth else 0.0
}

// Starts and ends slowly, on the way from 0 to 1.
pub fn eased(progress: F64) -> F64 { progress * progress * (3.0 - 2.0 * progress) }
