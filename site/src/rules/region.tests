type Index = Int where 0 <= it < 64

const every_cell = List.filled_by(64, index => Cell(index % 8, index / 8))

test "a region agrees with a plain list of cells" (indexes: List<Index>) {
  cells = indexes.map(index => every_cell[index])
  region = Region.of(cells)
  expect region.cells() == every_cell.filter(cell => cells.has(cell))
  expect region.size() == Set.of(cells).size

  near = every_cell.filter(cell => cells.any(other => other.distance(cell) <= 1))
  expect region.widened().cells() == near
}

test "spreading goes round a wall, a step at a time" {
  open = Region.frame(3).without(Region.of([Cell(1, 0), Cell(1, 1)]))
  expect not Region.at(Cell(0, 0)).spread(open, 5).has(Cell(2, 0))
  expect Region.at(Cell(0, 0)).spread(open, 6) == open
}

expect Region.at(each(Cell(-1, 0), Cell(8, 0), Cell(0, -1), Cell(0, 8))).is_empty()
