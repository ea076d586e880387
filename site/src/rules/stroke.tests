import ../test_helpers/sketches { planted, shading }

const pair = "4↑ . 2↑\n. . .\n. . ."

fn play(edit canopy: Canopy, cells: [Cell], chosen: Int? = none) {
  var stroke = Stroke.begin(edit canopy, chosen, cells[0]) else return
  for cell in cells { stroke.drag(edit canopy, cell) }

  stroke.finish(edit canopy)
}

test "a quick drag fills the cells between, and stops when the crown is full" {
  var canopy = planted(pair)
  play(edit canopy, [Cell(0, 0), Cell(0, 2), Cell(2, 2)])
  expect shading(canopy) == "a.b/a../aa."
}

test "a tap grows a leaf, and a second tap prunes it" {
  var canopy = planted(pair)
  play(edit canopy, [Cell(2, 1)], chosen: 0)
  expect shading(canopy) == "a.b/..b/..."
  play(edit canopy, [Cell(2, 1)])
  expect canopy.is_bare()
}

test "a cell between two crowns goes to the chosen one" {
  var canopy = planted(pair)
  chosen = each(0, 1)
  play(edit canopy, [Cell(1, 0)], chosen: chosen)
  expect canopy.owner_of(Cell(1, 0)) == chosen
}

test "a drag that comes back to where it began prunes nothing" {
  var canopy = planted(pair)
  play(edit canopy, [Cell(0, 1)])
  play(edit canopy, [Cell(0, 1), Cell(-1, 1), Cell(1, 1), Cell(0, 1)])
  expect shading(canopy) == "a.b/aa./..."
}

test "a press away from every crown does nothing" {
  var canopy = planted(pair)
  expect Stroke.begin(edit canopy, 0, each(Cell(1, 1), Cell(-1, 0))) is none
  expect canopy.is_bare()
}

test "a full crown's leaf moves when it's let go, and shades nothing on the way" {
  var canopy = planted(pair)
  play(edit canopy, [Cell(0, 0), Cell(0, 2), Cell(1, 2)])
  var stroke = Stroke.begin(edit canopy, none, Cell(1, 2)) else panic("the leaf isn't held")
  expect stroke.carry() is none
  for cell in [Cell(1, 1), Cell(1, 0)] {
    stroke.drag(edit canopy, cell)
    expect stroke.carry() == Carry { owner: 0, from: Cell(1, 2), to: cell }
    expect shading(canopy) == "a.b/a../aa."
  }

  expect stroke.finish(edit canopy) and shading(canopy) == "aab/a../a.."
}

test "a drag from the sky that fills a crown doesn't go on to move that leaf" {
  var canopy = planted(pair)
  play(edit canopy, [Cell(2, 1), Cell(1, 1), Cell(1, 0)])
  expect shading(canopy) == "a.b/..b/..."
}
