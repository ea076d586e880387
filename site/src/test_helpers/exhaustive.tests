// A slow, plain solver that tries every shape for every crown. It shares no code with the reasoning
// that it checks.
import ../rules/crown { Tree }
import ../rules/grid { Cell, Direction }
import ../rules/grove { Grove }

data Shape { owner: Int, calm: List<Cell>, wind: List<Cell> }

pub fn in_order(cells: [Cell]) -> List<Cell> { cells.sorted_by(cell => (cell.y, cell.x)) }

// Each solution has a list of cells for each tree.
pub fn solutions(grove: Grove) -> List<List<List<Cell>>> {
  choices = List.filled_by(grove.trees.size, owner => shapes(grove, owner))
  combine(choices).map(found => found.sorted_by(shape => shape.owner).map(shape => shape.calm))
}

// The shadings that stand in calm, and fall in wind. Trees that all sway one way feel no wind.
pub fn decoys(grove: Grove) -> List<List<List<Cell>>> {
  becalmed = Grove.of(grove.side, grove.trees.map(tree => Tree { ..tree, sway: :up }))
  solutions(becalmed else panic("its trunks have moved")).filter(it => is_decoy(grove, it))
}

pub fn is_decoy(grove: Grove, crowns: [List<Cell>]) -> Bool {
  all = List.filled_by(crowns.size, owner => shape_of(grove, owner, crowns[owner]))
  pairs = all.flat_map(one => all[..one.owner].map(other => (one, other)))
  crowns.map(cells => cells.size) == grove.trees.map(tree => Int(tree.size))
    and pairs.all(((one, other)) => keep_gap(one.calm, other.calm))
    and pairs.any(((one, other)) => not keep_gap(one.wind, other.wind))
}

fn shape_of(grove: Grove, owner: Int, cells: [Cell]) -> Shape {
  Shape { owner, calm: cells, wind: cells.map(cell => cell.step(grove.trees[owner].sway)) }
}

// Every connected shape of the right size that holds this trunk and is clear of the others.
fn shapes(grove: Grove, owner: Int) -> List<Shape> {
  trunks = List.filled_by(grove.trees.size, i => shape_of(grove, i, [grove.trees[i].trunk]))
  var grown = Set.of([trunks[owner].calm])
  for _ in 1..grove.trees[owner].size {
    var larger = Set<List<Cell>>()
    for cells in grown {
      for next in cells.flat_map(cell => Direction.all.map(direction => cell.step(direction))) {
        if cells.has(next) or not next.is_within(grove.side) { continue }
        leaf = shape_of(grove, owner, [next])
        if trunks.all(trunk => trunk.owner == owner or are_apart(trunk, leaf)) {
          larger.add(in_order(cells + [next]))
        }
      }
    }

    grown = larger
  }

  grown.keys().map(cells => shape_of(grove, owner, cells))
}

fn are_apart(one: Shape, other: Shape) -> Bool {
  keep_gap(one.calm, other.calm) and keep_gap(one.wind, other.wind)
}

fn keep_gap(one: [Cell], other: [Cell]) -> Bool { one.all(a => other.all(b => a.distance(b) > 1)) }

fn combine(take choices: List<List<Shape>>) -> List<List<Shape>> {
  fewest = choices.find_min_by(options => options.size) else return [[]]
  tried = choices.remove(fewest)
  tried.flat_map(shape => {
    rest = choices.map(options => options.filter(other => are_apart(shape, other)))
    combine(rest).map(found => found + [shape])
  })
}
