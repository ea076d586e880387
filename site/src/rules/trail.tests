import ../exhaustive
import ./canopy { Canopy }
import ./reasoning

test "each grove on the trail has exactly one solution, which reasoning finds" {
  grove = stops[each(0..stops.size)].grove
  found = reasoning.work_out(Canopy(grove)).canopy
  expect found.is_solved()
  expect exhaustive.solutions(grove) == [found.crowns.map(it => exhaustive.in_order(it.cells))]
}
