// A puzzle as it's set: a square frame of sky, and the trunks in it.
import json { Json }
import ./crown { CrownSize, Tree }
import ./grid { Cell, Direction }

pub const longest_side = 8

pub type Side = Int where 1 <= it <= longest_side

pub data Grove { side: Side, trees: List<Tree> } where trees.all(tree => tree.trunk.is_within(side))
pub Grove is Json

// Reads a sketch that has a line for each row, and a word for each cell. A trunk is its size and
// its arrow, as in "5→", and open sky is ".".
pub fn Grove.read(sketch: Str) -> Grove? {
  rows = sketch.lines()
  side = try Side.of(rows.size)
  var trees = List<Tree>()
  for y, row in rows {
    words = row.words().list()
    if words.size != side { return none }
    for x, word in words {
      if word != "." { trees.push(try read_tree(word, Cell(x, y))) }
    }
  }

  Grove { side, trees }
}

fn read_tree(word: Str, trunk: Cell) -> Tree? {
  sway = try Direction.all.first_where(direction => word.ends_with(direction.arrow))
  digits = try word.strip_suffix(sway.arrow)
  Tree { trunk, size: try CrownSize.of(try digits.to_int()), sway }
}

test "a sketch is read across and then down" {
  tree = Tree { trunk: Cell(1, 0), size: 12, sway: :left }
  expect Grove.read(". 12←\n. .") == Grove { side: 2, trees: [tree] }
}

expect Grove.read(each("", ". .", "3", "0↑", "x↑")) is none
