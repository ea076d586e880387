import ../sketches { planted, shading }

const pair = """
  2→ . .
  .  . .
  .  . 2←
  """

test "a crown can't grow out of the frame, or into another crown" {
  var canopy = planted("3↑ 3↑\n. .")
  expect not canopy.grow(0, each(Cell(-1, 0), Cell(0, -1), Cell(1, 0)))
  expect not canopy.grow(1, Cell(2, 0))
  expect canopy.is_bare()
}

test "full crowns that collide only in the wind aren't a solution" {
  var canopy = planted(pair)
  canopy.grow(0, Cell(0, 1))
  canopy.grow(1, Cell(1, 2))
  expect shading(canopy) == "a../a../.bb" and not canopy.is_solved()

  canopy.prune(0, Cell(0, 1))
  expect shading(canopy) == "a../.../.bb" and not canopy.is_solved()

  canopy.grow(0, Cell(1, 0))
  expect shading(canopy) == "aa./.../.bb" and canopy.is_solved()
}

test "pruning takes a leaf and what hung from it alone, and nothing else" {
  var canopy = planted("6↑ . .\n. . .\n. . 2↑")
  for cell in [Cell(1, 0), Cell(2, 0), Cell(1, 1), Cell(0, 1)] { canopy.grow(0, cell) }

  canopy.grow(1, Cell(1, 2))
  canopy.prune(0, each(Cell(0, 0), Cell(1, 2), Cell(2, 1)))
  expect shading(canopy) == "aaa/aa./.bb"
  canopy.prune(0, Cell(1, 0))
  expect shading(canopy) == "a../aa./.bb"
}
