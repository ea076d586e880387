// All that the picture needs to know of the game.
import ../rules/canopy { Canopy }
import ../rules/grid { Cell }
import ../rules/hints { Hint }
import ../rules/reach { Reach }
import ../rules/stroke { Carry }
import ../rules/warnings { Warning }

pub data Scene {
  canopy: Canopy,
  warnings: List<Warning>,
  is_windy: Bool,
  is_solved: Bool,
  cursor: Cell? = none,
  hint: Hint? = none,
  reach: Reach? = none,
  carry: Carry? = none,
}
