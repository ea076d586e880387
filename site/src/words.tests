import ./rules/warnings
import ./test_helpers/sketches { planted }

fn warned(canopy: Canopy) -> List<Text> {
  warnings.find(canopy.crowns).map(it => "In {it.weather.name} {collision(it)}")
}

test "crowns that share a side in one place and overlap in another are warned of the overlap" {
  var canopy = planted("2→ . .\n. . 1←\n. . .")
  expect warned(canopy) == ["In wind the oak and the ginkgo share a side."]
  canopy.grow(0, Cell(0, 1))
  expect warned(canopy) == ["In wind the oak and the ginkgo overlap."]
}

test "each pair of crowns gets its own warning in each weather" {
  expect warned(planted("1↑ 1↑ .\n1↑ . .\n. . .")) == [
    "In calm the oak and the ginkgo share a side.",
    "In calm the oak and the pine share a side.",
    "In wind the oak and the ginkgo share a side.",
    "In wind the oak and the pine share a side.",
  ]
}

test "of the trees that a barred cell would hit, the cursor names the first in the tally" {
  canopy = planted(". . 1↓ . .\n. . . . .\n1→ . . . .\n. . . . .\n. . 3↑ . .")
  shown = Reach.for_room(canopy, 2)
  expect describe(canopy, Cell(2, 3), shown)
    == "Row 4, column 3: sky. In wind the pine would hit the oak."
  expect describe(canopy, Cell(1, 4), shown)
    == "Row 5, column 2: sky. In wind the pine would hit the ginkgo."
}
