import ./rules/warnings
import ./sketches { planted }

fn warned(canopy: Canopy) -> List<Text> {
  warnings.find(canopy.crowns).map(it => "In {it.weather.name} {collision(it)}")
}

test "crowns that share a side in one place and overlap in another are warned of the overlap" {
  var canopy = planted("2→ . .\n. . 1←\n. . .")
  expect warned(canopy) == ["In wind the oak and the ginkgo share a side."]
  canopy.grow(0, Cell(0, 1))
  expect warned(canopy) == ["In wind the oak and the ginkgo overlap."]
}

test "each pair of crowns gets its own warning in each weather" {
  expect warned(planted("1↑ 1↑ .\n1↑ . .\n. . .")) == [
    "In calm the oak and the ginkgo share a side.",
    "In calm the oak and the pine share a side.",
    "In wind the oak and the ginkgo share a side.",
    "In wind the oak and the pine share a side.",
  ]
}
