// Finds where crowns fail to keep their gap, in still air and in a gust.
import ./crown { Crown, Tree }
import ./grid { Cell, Direction }

pub type Weather = calm | wind

// One cell of one crown. `owner` is the crown's place in its list, and `cell` is where the leaf
// rests in still air.
pub data Leaf { owner: Int, cell: Cell }

pub data Collision { weather: Weather, first: Leaf, second: Leaf }

// Where a cell of this tree's crown is in the given weather.
pub fn position(tree: Tree, cell: Cell, weather: Weather) -> Cell {
  match weather {
    :calm => cell
    :wind => cell.step(tree.sway)
  }
}

// The brief's rule, which is written apart from the code that applies it.
pub spec fn meet(
  weather: Weather,
  sway: Direction,
  a: Cell,
  other_sway: Direction,
  b: Cell,
) -> Bool {
  match weather {
    :calm => overlap_or_share_side(a, b)
    :wind => overlap_or_share_side(a.step(sway), b.step(other_sway))
  }
}

spec fn overlap_or_share_side(a: Cell, b: Cell) -> Bool {
  (a.x == b.x and -1 <= a.y - b.y <= 1) or (a.y == b.y and -1 <= a.x - b.x <= 1)
}

pub spec fn clash(sway: Direction, a: Cell, other_sway: Direction, b: Cell) -> Bool {
  opaque
  meet(:calm, sway, a, other_sway, b) or meet(:wind, sway, a, other_sway, b)
}

// A leaf here that sways this way would collide with no crown but the owner's.
pub spec fn is_clear(crowns: [Crown], owner: Int, sway: Direction, cell: Cell) -> Bool {
  every other, crown in crowns {
    other == owner or every leaf in crown.cells { not clash(crown.tree.sway, leaf, sway, cell) }
  }
}

// A collision names its two crowns in order, so that it isn't reported once for each.
pub spec fn is_real(crowns: [Crown], collision: Collision) -> Bool {
  Collision { weather, first, second } = collision
  0 <= first.owner < second.owner < crowns.size
    and crowns[first.owner].cells.has(first.cell)
    and crowns[second.owner].cells.has(second.cell)
    and meet(
      weather,
      crowns[first.owner].tree.sway,
      first.cell,
      crowns[second.owner].tree.sway,
      second.cell,
    )
}

// The two crowns have some cell in common, in this weather.
pub spec fn overlap(weather: Weather, one: Crown, other: Crown) -> Bool {
  any a in one.cells {
    any b in other.cells { coincide(weather, one.tree, a, other.tree, b) }
  }
}

pub spec fn coincide(weather: Weather, one: Tree, a: Cell, other: Tree, b: Cell) -> Bool {
  match weather {
    :calm => a == b
    :wind => a.step(one.sway) == b.step(other.sway)
  }
}

pub fn find(crowns: [Crown]) -> List<Collision> {
  // There's no false alarm, and nothing is missed.
  claim every collision: Collision { result.has(collision) == is_real(crowns, collision) }

  find_in(crowns, :calm) + find_in(crowns, :wind)
}

fn find_in(crowns: [Crown], weather: Weather) -> List<Collision> {
  claim every collision: Collision {
    result.has(collision) == (collision.weather == weather and is_real(crowns, collision))
  }

  all = leaves(crowns)
  var found = List<Collision>()
  for done, first in all {
    invariant every it: Collision {
      found.has(it) == (it.weather == weather and is_real(crowns, it) and all[..done].has(it.first))
    }

    spec before = found
    for tried, second in all {
      invariant every it: Collision {
        found.has(it)
          == (before.has(it)
            or (it.weather == weather
              and is_real(crowns, it)
              and it.first == first
              and all[..tried].has(it.second)))
      }

      if first.owner < second.owner and distance(crowns, first, second, weather) <= 1 {
        found.push(Collision { weather, first, second })
      }
    }
  }

  found
}

fn leaves(crowns: [Crown]) -> List<Leaf> {
  claim every leaf: Leaf {
    result.has(leaf) == (0 <= leaf.owner < crowns.size and crowns[leaf.owner].cells.has(leaf.cell))
  }

  var found = List<Leaf>()
  for owner, crown in crowns {
    for cell in crown.cells { found.push(Leaf { owner, cell }) }
  }

  found
}

fn distance(crowns: [Crown], first: Leaf, second: Leaf, weather: Weather) -> Int {
  position(crowns[first.owner].tree, first.cell, weather)
    .distance(position(crowns[second.owner].tree, second.cell, weather))
}

// Whether the two leaves land on the same cell. Otherwise they share a side.
pub fn Collision.is_overlap(self, crowns: [Crown]) -> Bool {
  require 0 <= @first.owner < crowns.size and 0 <= @second.owner < crowns.size
  claim result == coincide(
    @weather,
    crowns[@first.owner].tree,
    @first.cell,
    crowns[@second.owner].tree,
    @second.cell,
  )

  distance(crowns, @first, @second, @weather) == 0
}

// Room, hints and planting keep two leaves apart just when they'd be warned of.
pub proof fn clashes_are_collisions(crowns: [Crown], first: Leaf, second: Leaf) {
  require 0 <= first.owner < second.owner < crowns.size
  require crowns[first.owner].cells.has(first.cell) and crowns[second.owner].cells.has(second.cell)

  spec one = crowns[first.owner].tree.sway
  spec other = crowns[second.owner].tree.sway
  spec collide = is_real(crowns, Collision { weather: :calm, first, second })
    or is_real(crowns, Collision { weather: :wind, first, second })
  claim clash(one, first.cell, other, second.cell) == collide
  claim clash(other, second.cell, one, first.cell) == collide
}
