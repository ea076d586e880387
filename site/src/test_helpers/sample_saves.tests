// Saves that the page didn't write. They're spelled out here, since the page's own types refuse
// some of them.

// Each tree is a column, a row, a size and a sway. Each crown is a word of cells, as in "10,20".
pub fn entry(
  title: Str,
  side: Int,
  trees: [(Int, Int, Int, Text)],
  crowns: Str = "",
  was_solved: Bool = false,
) -> Text {
  written = trees.map(((x, y, size, sway)) => {
    "\{\"trunk\":\{\"x\":{x},\"y\":{y}\},\"size\":{size},\"sway\":\"{sway}\"\}"
  })

  grove = "\{\"side\":{side},\"trees\":[{written.join(",")}]\}"
  shading = crowns.words().list().map(written_crown).join(",")
  "\"{title}\":\{\"grove\":{grove},\"crowns\":[{shading}],\"was_solved\":{was_solved}\}"
}

fn written_crown(word: Str) -> Text {
  cells = word.split(',').list().map(cell => "\{\"x\":{cell[..1]},\"y\":{cell[1..]}\}")
  "[{cells.join(",")}]"
}

pub fn at_first_light(entries: [Text]) -> Text {
  `{"place":{"trail":0},"entries":{` + entries.join(",") + `}}`
}

// It has Headwind's trees under First Light's name.
pub fn at_false_first_light() -> Text {
  at_first_light([entry("First Light", 4, [(0, 1, 4, "right"), (3, 2, 3, "left")])])
}

pub fn at_copse(entries: [Text]) -> Text {
  `{"place":{"wild":"copse"},"entries":{` + entries.join(",") + `}}`
}

fn copse(trees: [(Int, Int, Int, Text)], side: Int = 5) -> Text {
  entry("An Unmapped Copse", side, trees)
}

pub const sound_copse =
  copse([(3, 0, 2, "right"), (2, 1, 6, "up"), (4, 3, 3, "left"), (0, 4, 3, "right")])

// This was the trail's fourth grove, until it was redrawn for having no decoy.
const close_quarters: List<(Int, Int, Int, Text)> = [
  (1, 1, 5, "left"), (3, 1, 3, "right"), (2, 2, 5, "down"), (4, 4, 4, "down"),
]

pub const copse_without_decoy = entry("An Unmapped Copse", 5, close_quarters, "11,10 31 22 44")

pub fn at_close_quarters() -> Text {
  first_light: List<(Int, Int, Int, Text)> = [
    (2, 1, 3, "right"), (0, 2, 3, "right"), (2, 3, 4, "right"),
  ]
  entries = [
    entry("First Light", 4, first_light, "21,20,30 02,01,00 23,13,33,32", was_solved: true),
    entry("Headwind", 4, [(0, 1, 4, "right"), (3, 2, 3, "left")], "01,00 32"),
    entry(
      "Close Quarters",
      5,
      close_quarters,
      "11,01,10,00,02 31,30,40 22,23,13,14,04 44,43,34,42",
      was_solved: true,
    ),
  ]
  `{"place":{"trail":3},"entries":{` + entries.join(",") + `}}`
}

pub type Flaw =
  | shared_trunk
  | stray_trunk
  | vast_frame
  | no_trees
  | lone_giant
  | no_solution
  | many_solutions
  | nothing_to_shade
  | vast_tree
  | wrong_side
  | too_few_trees

pub fn flawed_copse(flaw: Flaw) -> Text {
  match flaw {
    :shared_trunk =>
      copse([(1, 0, 2, "left"), (1, 0, 6, "up"), (0, 3, 3, "right"), (4, 4, 3, "left")])
    :stray_trunk =>
      copse([(5, 0, 2, "left"), (2, 1, 6, "up"), (0, 3, 3, "right"), (4, 4, 3, "left")])
    :vast_frame => copse([(2, 2, 3, "up")], side: 99)
    :no_trees => copse([])
    :lone_giant => copse([(2, 2, 99, "up")])
    :no_solution => in_corners(6)
    :many_solutions => in_corners(2)
    :nothing_to_shade => in_corners(1)
    :vast_tree => in_corners(Int.max_value())
    // Each of these two has one solution, but isn't a Copse.
    :wrong_side =>
      copse([(1, 0, 2, "up"), (3, 0, 2, "up"), (0, 3, 3, "left"), (3, 3, 2, "left")], side: 4)
    :too_few_trees => copse([(4, 0, 6, "right"), (0, 2, 5, "right"), (3, 2, 6, "down")])
  }
}

fn in_corners(size: Int) -> Text {
  copse([(0, 0, size, "up"), (4, 0, size, "up"), (0, 4, size, "up"), (4, 4, size, "up")])
}
