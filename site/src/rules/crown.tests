fn grown(size: CrownSize, cells: [Cell]) -> Crown {
  var crown = Crown(Tree { trunk: Cell(0, 0), size, sway: :up })
  for cell in cells { crown.grow(cell) }

  crown
}

test "a crown grows across sides, but not across corners or gaps, or onto itself" {
  crown = grown(9, [Cell(1, 1), Cell(2, 0), Cell(1, 0), Cell(1, 0), Cell(0, 0)])
  expect crown.cells == [Cell(0, 0), Cell(1, 0)]
}

test "a crown stops at its number, which counts the trunk" {
  crown = grown(2, [Cell(1, 0), Cell(2, 0)])
  expect crown.is_full() and crown.cells == [Cell(0, 0), Cell(1, 0)]
}

test "cutting a bough drops what hung from it" {
  crown = grown(9, [Cell(1, 0), Cell(2, 0), Cell(0, 1)])
  expect crown.without(Cell(1, 0)).cells == [Cell(0, 0), Cell(0, 1)]
}

test "cells stay if they hang on by another way, even one that grew later" {
  crown = grown(9, [Cell(1, 0), Cell(1, 1), Cell(2, 1), Cell(0, 1)])
  expect crown.without(Cell(1, 0)).cells == [Cell(0, 0), Cell(0, 1), Cell(1, 1), Cell(2, 1)]
}

test "a trunk can't be cut off" {
  crown = grown(9, [Cell(1, 0)])
  expect crown.without(Cell(0, 0)) == crown
}

test "a leaf moves to a cell beside the rest of the crown, and not beside its old place alone" {
  crown = grown(3, [Cell(1, 0), Cell(2, 0)])
  expect crown.with_leaf_moved(Cell(2, 0), Cell(1, 1)) == grown(3, [Cell(1, 0), Cell(1, 1)])
  expect crown.with_leaf_moved(Cell(2, 0), each(Cell(3, 0), Cell(2, 1), Cell(5, 5))) is none
}

test "a leaf that others hang from only moves to where it joins them up again" {
  crown = grown(4, [Cell(1, 0), Cell(1, 1), Cell(1, 2)])
  expect crown.with_leaf_moved(Cell(1, 0), Cell(0, 1))
    == grown(4, [Cell(0, 1), Cell(1, 1), Cell(1, 2)])
  expect crown.with_leaf_moved(Cell(1, 0), each(Cell(-1, 0), Cell(2, 1))) is none
}

test "only a leaf moves, and never onto its own crown" {
  crown = grown(3, [Cell(1, 0), Cell(0, 1)])
  expect crown.with_leaf_moved(each(Cell(0, 0), Cell(2, 0)), Cell(1, 1)) is none
  expect crown.with_leaf_moved(Cell(1, 0), each(Cell(0, 0), Cell(1, 0), Cell(0, 1))) is none
}
