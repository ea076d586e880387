// What the picture shows lags a little behind the game, so that leaves unfold and wither.
import ../rules/canopy { Canopy }
import ../rules/grid { Cell }

// One cell's foliage. Its twig comes from `parent`, and `growth` goes from 0 to 1.
pub data Sprig { owner: Int, cell: Cell, parent: Cell, growth: F64 = 0.0 }

pub data Motion { seconds: F64 = 0.0, sprigs: List<Sprig> = [] }

const seconds_to_grow = 0.25

pub fn Motion.advance(edit self, canopy: Canopy, elapsed: F64) {
  @seconds += elapsed
  step = elapsed / seconds_to_grow
  var next = List<Sprig>()
  for owner, crown in canopy.crowns {
    for i, cell in crown.cells {
      parent = crown.cells[..i].first_where(earlier => earlier.shares_side(cell)) else cell
      next.push(Sprig { owner, cell, parent, growth: min(@growth(owner, cell) + step, 1.0) })
    }
  }

  for sprig in @sprigs {
    if sprig.growth > step and not canopy.crowns[sprig.owner].cells.has(sprig.cell) {
      next.push(Sprig { ..sprig, growth: sprig.growth - step })
    }
  }

  @sprigs = next
}

pub fn Motion.growth(self, owner: Int, cell: Cell) -> F64 {
  @sprigs.first_where(sprig => sprig.owner == owner and sprig.cell == cell)?.growth else 0.0
}

// Starts and ends slowly, on the way from 0 to 1.
pub fn eased(progress: F64) -> F64 { progress * progress * (3.0 - 2.0 * progress) }
