import ../test_helpers/exhaustive
import ../test_helpers/sketches
import ./canopy { Canopy }
import ./decoys
import ./grid { Cell }
import ./reach
import ./reasoning
import ./region { Region }

test "each grove on the trail has exactly one solution, which reasoning finds" {
  grove = stops[each(0..stops.size)].grove
  found = reasoning.solve(grove) else panic("reasoning can't solve it")
  expect found.is_solved()
  expect exhaustive.solutions(grove) == [found.crowns.map(it => exhaustive.in_order(it.cells))]
}

// Heartwood has only two, which take over a minute to find.
const heartwood_decoy = ".aa.bbbb/c.aa..b./cc..dd.f/ccc.d.ff/cc.e.fff/...ee.ff/ggg.ee../gggg..hh"

test "each grove on the trail but the first has a decoy" {
  Stop { name, grove, .. } = stops[each(1..stops.size)]
  decoy = if name == "Heartwood" {
    sketches.shaded_as(grove, heartwood_decoy)
  } else {
    decoys.find(grove, tries: 200_000) else panic("it has no decoy")
  }

  expect decoy.grove() == grove and exhaustive.is_decoy(grove, decoy.crowns.map(it => it.cells))
}

test "the frames grow along the trail, and within each a grove is harder than the one before" {
  frames = stops.map(it => "{it.grove.side}/{it.grove.trees.size}").join(" ")
  expect frames == "4/3 4/2 4/3 5/4 5/4 5/4 6/5 6/5 6/5 6/5 7/6 7/6 7/6 7/6 8/8 8/8 8/8 8/8"

  // The first three only teach the rules.
  ranks =
    stops[2..].map(it => (Int(it.grove.side), reasoning.work_out(Canopy(it.grove)).hard_rounds))
  for i in 1..ranks.size { expect ranks[i - 1] < ranks[i] }
}

// These check what each grove's advice says of it.
const oak = 0
const ginkgo = 1
const pine = 2
const maple = 3

fn bare(name: Str) -> Canopy {
  Canopy((stops.first_where(it => it.name == name) else panic("there's no such grove")).grove)
}

test "the wind bars Unseen Fence's oak" {
  expect not reach.barred_cells(bare("Unseen Fence"), oak).is_empty()
}

test "In Step's ginkgo and maple sway the same way" {
  trees = bare("In Step").grove().trees
  expect trees[ginkgo].sway == trees[maple].sway
}

test "Leaning In's pine and maple sway toward each other" {
  trees = bare("Leaning In").grove().trees
  expect (trees[pine].trunk, trees[pine].sway) == (Cell(1, 4), :right)
  expect (trees[maple].trunk, trees[maple].sway) == (Cell(5, 4), :left)
}

test "the wind leaves Badger's Gate's oak one way out" {
  canopy = bare("Badger’s Gate")
  beside = Region.of(canopy.crowns[oak].cells).widened()
  expect reach.room_to_grow(canopy, oak).within(beside).size() == 1
  expect reach.barred_cells(canopy, oak).within(beside).size() == 2
}

test "Near Miss's ginkgo and pine swap columns in a gust" {
  trees = bare("Near Miss").grove().trees
  (one, other) = (trees[ginkgo], trees[pine])
  expect one.trunk.step(one.sway).x == other.trunk.x and one.trunk.distance(other.trunk) == 2
  expect other.trunk.step(other.sway).x == one.trunk.x
}

test "Lean Season's oak has just enough room" {
  canopy = bare("Lean Season")
  expect reach.room_to_grow(canopy, oak).size() == canopy.crowns[oak].missing()
}

test "Raven's Corner can be begun at its oak, which is in a corner" {
  canopy = bare("Raven’s Corner")
  expect canopy.crowns[oak].tree.trunk == Cell(0, 0)
  expect reasoning.deductions(canopy).any(step => step.owner == oak and step.yielded.is_empty())
}

test "a first leaf in Rising Gale can bar more cells to a neighbor" {
  before = bare("Rising Gale")
  expect reasoning.deductions(before).any(step => {
    var after = copy before
    after.grow(step.owner, step.cell)
    List.filled_by(8, other => other).any(other => {
      other != step.owner
        and reach.barred_cells(after, other).size() > reach.barred_cells(before, other).size()
    })
  })
}
