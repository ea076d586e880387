// Helpers that let a test make a canopy, and write one as a picture.
import random { Rng }
import ../rules/canopy { Canopy }
import ../rules/grid { Cell }
import ../rules/grove { Grove }
import ../rules/stroke { Stroke }

pub fn planted(sketch: Str) -> Canopy { Canopy(Grove.read(sketch) else panic("a bad sketch")) }

// The grove after so many presses at random, which may well leave collisions.
pub fn muddled(grove: Grove, presses: Int, edit rng: Rng) -> Canopy {
  var shaded = Canopy(grove)
  for _ in 0..presses {
    _ = Stroke.begin(edit shaded, none, Cell(rng.below(grove.side), rng.below(grove.side)))
  }

  shaded
}

// The rows with slashes between them, where the first tree's cells are "a", the next's "b" and so
// on.
pub fn shading(canopy: Canopy) -> Text {
  rows = List.filled_by(canopy.side, y => {
    List.filled_by(canopy.side, x => letter(canopy.owner_of(Cell(x, y)))).join("")
  })

  rows.join("/")
}

// The canopy for which `shading` gives these rows.
pub fn shaded_as(grove: Grove, rows: Str) -> Canopy {
  var shaded = Canopy(grove)
  for _ in 0..rows.size {
    for at, mark in rows.bytes {
      cell = Cell(at % (grove.side + 1), at / (grove.side + 1))
      if mark is 'a'..='z' { shaded.grow(mark - 'a', cell) }
    }
  }

  expect shading(shaded) == rows
  shaded
}

fn letter(owner: Int?) -> Text {
  index = owner else return "."
  "abcdefghijkl"[index..index + 1]
}
