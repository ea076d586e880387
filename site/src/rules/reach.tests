import random
import ../test_helpers/exhaustive
import ../test_helpers/sketches { muddled, planted }
import ./collisions { Weather }
import ./crown { Tree }
import ./grid { Direction }
import ./trail

test "a tree's room leaves out what the wind would blow into a neighbor" {
  canopy = planted("3→ . . .\n. . . 1←\n. . . .\n. . . .")
  expect room_to_grow(canopy, 0).cells() == []
  calmer = planted("3→ . . .\n. . . 1→\n. . . .\n. . . .")
  expect room_to_grow(calmer, 0).cells()
    == [Cell(1, 0), Cell(2, 0), Cell(0, 1), Cell(1, 1), Cell(0, 2)]
}

// Steps out from the crown once for each cell that it lacks, and asks `collisions` about each leaf.
fn plain_room(canopy: Canopy, owner: Int) -> List<Cell> {
  crown = canopy.crowns[owner]
  var reached = copy crown.cells
  for _ in 0..crown.missing() {
    for next in reached.flat_map(cell => Direction.all.map(way => cell.step(way))) {
      if reached.has(next) or not next.is_within(canopy.side) { continue }
      var trial = copy canopy.crowns
      trial[owner] = Crown(Tree { ..crown.tree, trunk: next })
      if collisions.find(trial).all(it => it.first.owner != owner and it.second.owner != owner) {
        reached.push(next)
      }
    }
  }

  exhaustive.in_order(reached[crown.cells.size..])
}

test "a tree's room is what a plain search reaches" (seed: u32) {
  var rng = random.new(seed)
  canopy = muddled(trail.stops[rng.below(trail.stops.size)].grove, rng.below(40), edit rng)
  for owner in 0..canopy.crowns.size {
    expect room_to_grow(canopy, owner).cells() == plain_room(canopy, owner)
  }
}

test "a cell that's only cut off by barred ones isn't barred" {
  headwind = Canopy(trail.stops[1].grove)
  expect barred_cells(headwind, 0).cells() == [Cell(1, 1), Cell(0, 2), Cell(1, 2), Cell(1, 3)]
}

test "a full crown has no barred cells" {
  expect barred_cells(planted("2→ . . .\n. . . 1←\n. . . .\n. . . ."), 0).size() == 2
  expect barred_cells(planted("1→ . . .\n. . . 1←\n. . . .\n. . . ."), 0).is_empty()
}

// The crowns that a leaf here would be warned of, in order.
fn plain_hits(canopy: Canopy, owner: Int, cell: Cell, weather: Weather) -> List<Int> {
  var trial = copy canopy.crowns
  trial[owner] = Crown(Tree { ..trial[owner].tree, trunk: cell })
  collisions.find(trial)
    .filter(it => it.weather == weather and (it.first.owner == owner or it.second.owner == owner))
    .map(it => it.first.owner + it.second.owner - owner)
    .sorted()
}

// Steps out from the crown in still air, once for each cell that it lacks.
fn plain_barred(canopy: Canopy, owner: Int) -> List<Cell> {
  crown = canopy.crowns[owner]
  var reached = copy crown.cells
  for _ in 0..crown.missing() {
    for next in reached.flat_map(cell => Direction.all.map(way => cell.step(way))) {
      if reached.has(next) or not next.is_within(canopy.side) { continue }
      if plain_hits(canopy, owner, next, :calm).is_empty() { reached.push(next) }
    }
  }

  exhaustive.in_order(reached[crown.cells.size..])
    .filter(cell => not plain_hits(canopy, owner, cell, :wind).is_empty())
}

test "a tree's barred cells, and what it would hit there, are what a plain search finds" (
  seed: u32,
) {
  var rng = random.new(seed)
  canopy = muddled(trail.stops[rng.below(trail.stops.size)].grove, rng.below(40), edit rng)
  for owner in 0..canopy.crowns.size {
    barred = barred_cells(canopy, owner).cells()
    expect barred == plain_barred(canopy, owner)
    for cell in barred {
      expect first_hit(canopy, owner, cell) == plain_hits(canopy, owner, cell, :wind)[0]
    }
  }
}
