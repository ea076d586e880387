// A puzzle as it's set: a square frame of sky, and the trunks in it.
import ./crown { CrownSize, Tree }
import ./grid { Cell, Direction }

pub const longest_side = 8

pub type Side = Int where 1 <= it <= longest_side

pub type Grove { pub readonly side: Side, pub readonly trees: List<Tree> }
  claim have_own_cells(@side, @trees)

// Each trunk is inside the frame, and no two are on one cell.
pub spec fn have_own_cells(side: Side, trees: [Tree]) -> Bool {
  (every tree in trees { tree.trunk.is_within(side) }) and trees.all_distinct(tree => tree.trunk)
}

pub fn Grove.of(side: Side, take trees: List<Tree>) -> Grove? {
  claim (result is not none) == have_own_cells(side, old trees)
  claim if result is some(grove) { grove.side == side and grove.trees == old trees }

  for i, tree in trees {
    is_taken = trees[..i].any(earlier => earlier.trunk == tree.trunk)
    if is_taken or not tree.trunk.is_within(side) { return none }
  }

  Grove { side, trees }
}

// Reads a sketch that has a line for each row, and a word for each cell. A trunk is its size and
// its arrow, as in "5→", and open sky is ".".
pub fn Grove.read(sketch: Str) -> Grove? {
  rows = sketch.lines()
  side = try Side.of(rows.size)
  var trees = List<Tree>()
  for y, row in rows {
    words = row.words().list()
    if words.size != side { return none }
    for x, word in words {
      if word != "." { trees.push(try read_tree(word, Cell(x, y))) }
    }
  }

  Grove.of(side, trees)
}

fn read_tree(word: Str, trunk: Cell) -> Tree? {
  sway = try Direction.all.first_where(direction => word.ends_with(direction.arrow))
  digits = try word.strip_suffix(sway.arrow)
  Tree { trunk, size: try CrownSize.of(try digits.to_int()), sway }
}

test "a sketch is read across and then down" {
  tree = Tree { trunk: Cell(1, 0), size: 12, sway: :left }
  expect Grove.read(". 12←\n. .") == Grove { side: 2, trees: [tree] }
}

test "a trunk can't be outside the frame, or on another's cell" {
  first = Tree { trunk: Cell(0, 0), size: 1, sway: :up }
  second = Tree { trunk: each(Cell(0, 0), Cell(2, 0), Cell(0, -1)), size: 2, sway: :left }
  expect Grove.of(2, [first, second]) is none
}

expect Grove.read(each("", ". .", "3", "0↑", "x↑")) is none
