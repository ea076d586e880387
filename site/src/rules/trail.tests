import ../exhaustive
import ./reasoning

test "each grove on the trail has exactly one solution, which reasoning finds" {
  grove = stops[each(0..stops.size)].grove
  found = reasoning.solve(grove) else panic("reasoning can't solve it")
  expect found.is_solved()
  expect exhaustive.solutions(grove) == [found.crowns.map(it => exhaustive.in_order(it.cells))]
}
