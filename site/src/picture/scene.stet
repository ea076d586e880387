// All that the picture needs to know of the game.
import ../rules/canopy { Canopy }
import ../rules/hints { Hint }
import ../rules/region { Region }
import ../rules/warnings { Warning }

pub data Scene {
  canopy: Canopy,
  warnings: List<Warning>,
  is_windy: Bool,
  is_solved: Bool,
  hint: Hint? = none,
  // A tree, and the cells that it could grow to.
  room: (Int, Region)? = none,
}
