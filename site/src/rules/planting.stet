// Makes new puzzles. It lets trees grow until they hem each other in, and then replants them one or
// two at a time until reasoning alone can find the crowns again.
import json { Json }
import random { Rng }
import ./canopy { Canopy }
import ./crown { Crown, CrownSize, Tree }
import ./decoys
import ./grid { Direction }
import ./grove { Grove, Side }
import ./reasoning
import ./region { Region }
import ./sky
import ./solutions { has_one_solution }

// `hard_rounds` is the fewest times that the player has to see one tree yield to another.
pub table Spread | title: Str | side: Side | tree_count: Int | largest: CrownSize
    | hard_rounds: Int {
  copse    | "Copse"    | 5 | 4 | 6 | 0
  wood     | "Wood"     | 6 | 5 | 8 | 1
  forest   | "Forest"   | 7 | 6 | 9 | 1
  wildwood | "Wildwood" | 8 | 8 | 9 | 2
}

pub Spread is Json

// The player can finish the grove in just one way, and has something to shade for every tree.
pub spec fn Spread.is_fair(self, grove: Grove) -> Bool {
  has_one_solution(grove)
    and grove.side == @side
    and grove.trees.size == @tree_count
    and every tree in grove.trees { tree.size > 1 }
}

// Whether the grove is a fair puzzle of this spread, with one solution that needs no guessing. It
// needn't be as lively or as hard as a new one, or have a decoy, so tuning those doesn't cost
// anyone a saved game.
pub fn Spread.admits(self, grove: Grove) -> Bool {
  claim if result { @is_fair(grove) }

  grove.side == @side
    and grove.trees.size == @tree_count
    and grove.trees.all(tree => 2 <= tree.size <= @largest)
    and reasoning.solve(grove) is not none
}

// A layout that's still no good after this many changes is given up for a fresh one.
const changes_per_try = 400

// The same arguments always give the same grove.
pub fn plant(spread: Spread, seed: Int, unlike: Grove? = none) -> Grove {
  claim spread.admits(result) and spread.is_fair(result)
  claim decoys.has_decoy(result)
  claim unlike != result

  var rng = random.new(seed)
  loop {
    grove = grove_of(spread, refined_layout(spread, edit rng))
    if unlike == grove or dullness(spread, grove) > 0 or not spread.admits(grove) { continue }
    if reasoning.work_out(Canopy(grove)).hard_rounds < spread.hard_rounds { continue }
    if decoys.find(grove) is not none { return grove }
  }
}

fn refined_layout(spread: Spread, edit rng: Rng) -> List<Crown> {
  var best = List<Crown>(), fewest_faults = Int.max_value()
  for _ in 0..changes_per_try {
    layout = changed(spread, best, edit rng)
    grove = grove_of(spread, layout)
    dull = dullness(spread, grove)
    if dull > fewest_faults { continue }
    faults = dull + reasoning.work_out(Canopy(grove)).doubt
    if faults == 0 { return layout }
    if faults <= fewest_faults { (best, fewest_faults) = (layout, faults) }
  }

  best
}

// Penalizes missing trees, stunted ones, and a grove in which most of them sway the same way.
fn dullness(spread: Spread, grove: Grove) -> Int {
  trees = grove.trees
  lacking = spread.tree_count - trees.count(tree => tree.size > 1)
  stunted = max(0, trees.count(tree => tree.size <= 2) - spread.tree_count / 4)
  alike =
    Direction.all.sum(way => max(0, trees.count(tree => tree.sway == way) - spread.tree_count / 2))
  6 * lacking + 3 * (stunted + alike)
}

fn changed(spread: Spread, take crowns: List<Crown>, edit rng: Rng) -> List<Crown> {
  rng.shuffle(edit crowns)
  if not crowns.is_empty() and rng.chance(0.4) {
    // The same crown may be easier to find from another of its cells.
    trunk = crowns[0].cells[rng.below(crowns[0].cells.size)]
    crowns[0] = Crown(Tree { ..crowns[0].tree, trunk })
  } else {
    crowns.truncate(max(0, crowns.size - rng.between(1, 2)))
    if not crowns.is_empty() { crowns[0] = Crown(crowns[0].tree) }
    sow(spread, edit crowns, edit rng)
  }

  grow_all(spread, edit crowns, edit rng)
  crowns
}

fn sow(spread: Spread, edit crowns: List<Crown>, edit rng: Rng) {
  frame = Region.frame(spread.side)
  for _ in crowns.size..spread.tree_count {
    sway = Direction.all[rng.below(Direction.all.size)]
    open = sky.open_sky(frame, crowns, crowns.size, sway)
    trunk = rng.choice(open.cells()) else continue
    crowns.push(Crown(Tree { trunk, size: spread.largest, sway }))
  }
}

// The trees take turns to add a cell, until none can.
fn grow_all(spread: Spread, edit crowns: List<Crown>, edit rng: Rng) {
  frame = Region.frame(spread.side)
  var is_growing = true
  while is_growing {
    is_growing = false
    for owner in 0..crowns.size {
      open = sky.open_sky(frame, crowns, owner, crowns[owner].tree.sway)
      shaded = Region.of(crowns[owner].cells)
      cell = rng.choice(shaded.widened().within(open).without(shaded).cells()) else continue
      if crowns[owner].grow(cell) { is_growing = true }
    }
  }
}

fn grove_of(spread: Spread, crowns: [Crown]) -> Grove {
  trees = crowns.map(crown => Tree { ..crown.tree, size: crown.cells.size })
  Grove.of(spread.side, trees.sorted_by(tree => (tree.trunk.y, tree.trunk.x)))
    else panic("a tree was planted outside the open sky")
}
