import random
import ../test_helpers/sketches { muddled, planted, shading }
import ./trail

const pair = """
  2→ . .
  .  . .
  .  . 2←
  """

test "a crown can't grow out of the frame, or into another crown" {
  var canopy = planted("3↑ 3↑\n. .")
  expect not canopy.grow(0, each(Cell(-1, 0), Cell(0, -1), Cell(1, 0)))
  expect not canopy.grow(1, Cell(2, 0))
  expect canopy.is_bare()
}

test "full crowns that collide only in the wind aren't a solution" {
  var canopy = planted(pair)
  canopy.grow(0, Cell(0, 1))
  canopy.grow(1, Cell(1, 2))
  expect shading(canopy) == "a../a../.bb" and not canopy.is_solved()

  canopy.prune(0, Cell(0, 1))
  expect shading(canopy) == "a../.../.bb" and not canopy.is_solved()

  canopy.grow(0, Cell(1, 0))
  expect shading(canopy) == "aa./.../.bb" and canopy.is_solved()
}

test "pruning takes a leaf and what hung from it alone, and nothing else" {
  var canopy = planted("6↑ . .\n. . .\n. . 2↑")
  for cell in [Cell(1, 0), Cell(2, 0), Cell(1, 1), Cell(0, 1)] { canopy.grow(0, cell) }

  canopy.grow(1, Cell(1, 2))
  canopy.prune(0, each(Cell(0, 0), Cell(1, 2), Cell(2, 1)))
  expect shading(canopy) == "aaa/aa./.bb"
  canopy.prune(0, Cell(1, 0))
  expect shading(canopy) == "a../aa./.bb"
}

test "a leaf can't move out of the frame, or onto another crown" {
  var canopy = planted("2↑ 2↑\n. .")
  canopy.grow(0, Cell(0, 1))
  expect not canopy.move_leaf(0, Cell(0, 1), each(Cell(-1, 0), Cell(0, -1), Cell(1, 0)))
  expect shading(canopy) == "ab/a."
}

// A plain flood from the first cell, which shares nothing with how a crown grows.
fn is_one_piece(cells: [Cell]) -> Bool {
  var reached: List<Cell> = [cells[0]]
  for _ in cells {
    reached = cells.filter(cell => {
      reached.any(it => (it.x - cell.x).abs() + (it.y - cell.y).abs() <= 1)
    })
  }

  reached.size == cells.size
}

test "in muddled groves, a leaf moves to just the sky where its crown is in one piece" {
  index = each(0, 4, 9, 17)
  var rng = random.new(index)
  before = muddled(trail.stops[index].grove, 200, edit rng)
  frame = List.filled_by(before.side * before.side, i => Cell(i % before.side, i / before.side))
  for owner, crown in before.crowns {
    for from in crown.cells[1..] {
      for to in frame {
        wanted = crown.cells.filter(cell => cell != from) + [to]
        is_allowed = before.owner_of(to) is none and is_one_piece(wanted)
        var after = copy before
        expect after.move_leaf(owner, from, to) == is_allowed
        expect Set.of(after.crowns[owner].cells)
          == Set.of(if is_allowed { wanted } else { crown.cells })
      }
    }
  }
}
