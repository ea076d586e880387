// All that the picture needs to know of the game.
import ../rules/canopy { Canopy }
import ../rules/warnings { Warning }

pub data Scene { canopy: Canopy, warnings: List<Warning>, is_windy: Bool, is_solved: Bool }
