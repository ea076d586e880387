// A slow, plain solver that tries every shape for every crown. It shares no code with the reasoning
// that it checks.
import ./rules/grid { Cell, Direction }
import ./rules/grove { Grove }

data Shape { owner: Int, calm: List<Cell>, wind: List<Cell> }

pub fn in_order(cells: [Cell]) -> List<Cell> { cells.sorted_by(cell => (cell.y, cell.x)) }

// Each solution has a list of cells for each tree.
pub fn solutions(grove: Grove) -> List<List<List<Cell>>> {
  choices = List.filled_by(grove.trees.size, owner => shapes(grove, owner))
  combine(choices).map(found => found.sorted_by(shape => shape.owner).map(shape => shape.calm))
}

fn shape_of(grove: Grove, owner: Int, cells: [Cell]) -> Shape {
  Shape { owner, calm: cells, wind: cells.map(cell => cell.step(grove.trees[owner].sway)) }
}

// Every connected shape of the right size that holds this trunk and is clear of the others.
fn shapes(grove: Grove, owner: Int) -> List<Shape> {
  trunks = List.filled_by(grove.trees.size, i => shape_of(grove, i, [grove.trees[i].trunk]))
  var grown = Set.of([trunks[owner].calm])
  for _ in 1..grove.trees[owner].size {
    var larger = Set<List<Cell>>()
    for cells in grown {
      for next in cells.flat_map(cell => Direction.all.map(direction => cell.step(direction))) {
        if cells.has(next) or not next.is_within(grove.side) { continue }
        leaf = shape_of(grove, owner, [next])
        if trunks.all(trunk => trunk.owner == owner or are_apart(trunk, leaf)) {
          larger.add(in_order(cells + [next]))
        }
      }
    }

    grown = larger
  }

  grown.keys().map(cells => shape_of(grove, owner, cells))
}

fn are_apart(one: Shape, other: Shape) -> Bool {
  one.calm.all(a => other.calm.all(b => a.distance(b) > 1))
    and one.wind.all(a => other.wind.all(b => a.distance(b) > 1))
}

fn combine(take choices: List<List<Shape>>) -> List<List<Shape>> {
  fewest = choices.find_min_by(options => options.size) else return [[]]
  tried = choices.remove(fewest)
  tried.flat_map(shape => {
    rest = choices.map(options => options.filter(other => are_apart(shape, other)))
    combine(rest).map(found => found + [shape])
  })
}
