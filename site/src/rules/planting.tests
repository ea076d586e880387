import ../test_helpers/exhaustive

test "a planted grove has exactly one solution, which reasoning finds" {
  spread = each(Spread.all)
  grove = plant(spread, each(1..=12))
  expect grove.side == spread.side and grove.trees.size == spread.tree_count

  found = reasoning.work_out(Canopy(grove)).canopy
  expect exhaustive.solutions(grove)
    == [found.crowns.map(crown => exhaustive.in_order(crown.cells))]
}

test "a planted grove has a decoy, and is as hard as its spread asks" {
  (spread, hard_rounds) = each((Spread.copse, 0), (:wood, 1), (:forest, 1), (:wildwood, 2))
  grove = plant(spread, each(1..=12))
  decoy = decoys.find(grove) else panic("it has no decoy")
  expect decoy.grove() == grove and exhaustive.is_decoy(grove, decoy.crowns.map(it => it.cells))
  expect reasoning.work_out(Canopy(grove)).hard_rounds >= hard_rounds
}

expect plant(:copse, 1) != plant(:copse, 2)

test "a seed that would plant the old grove again goes on to another" {
  spread = each(Spread.all)
  first = plant(spread, 1)
  second = plant(spread, 1, unlike: first)
  expect second != first and spread.admits(second)
}
