import ../exhaustive

test "a planted grove has exactly one solution, which reasoning finds" {
  spread = each(Spread.all)
  grove = plant(spread, each(1..=12))
  expect grove.side == spread.side and grove.trees.size == spread.tree_count

  found = reasoning.work_out(Canopy(grove)).canopy
  expect exhaustive.solutions(grove)
    == [found.crowns.map(crown => exhaustive.in_order(crown.cells))]
}

expect plant(:copse, 1) != plant(:copse, 2)

test "a seed that would plant the old grove again goes on to another" {
  spread = each(Spread.all)
  first = plant(spread, 1)
  second = plant(spread, 1, unlike: first)
  expect second != first and spread.admits(second)
}
