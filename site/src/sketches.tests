// Helpers that let a test write a canopy as a picture.
import ./rules/canopy { Canopy }
import ./rules/grid { Cell }
import ./rules/grove { Grove }

pub fn planted(sketch: Str) -> Canopy { Canopy(Grove.read(sketch) else panic("a bad sketch")) }

// The rows with slashes between them, where the first tree's cells are "a", the next's "b" and so
// on.
pub fn shading(canopy: Canopy) -> Text {
  rows = List.filled_by(canopy.side, y => {
    List.filled_by(canopy.side, x => letter(canopy.owner_of(Cell(x, y)))).join("")
  })

  rows.join("/")
}

fn letter(owner: Int?) -> Text {
  index = owner else return "."
  "abcdefghijkl"[index..index + 1]
}
