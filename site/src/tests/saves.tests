// What a reload brings back, from a save that's sound, old or damaged.
import test_tabs { css }
import ../rules/grid { Cell }
import ../test_helpers/exhaustive
import ../test_helpers/player { start, start_from, start_in }
import ../test_helpers/sample_saves

with test_tabs

test "a reload keeps the place, and each grove's shading" {
  you = start()
  you.tap(0, 1)
  you.go_to("Headwind")
  you.tap(3, 3)
  you.tab.reload()
  expect you.tally() == "oak 1/4 →, ginkgo 2/3 ←"
  you.go_to("First Light")
  expect you.tally() == "oak 1/3 →, ginkgo 2/3 →, pine 1/4 →"
}

test "a wild grove waits for the player to come back to it" {
  set_time_limit(120s)
  you = start_in("Wildwood 8×8")
  planted = you.tally()
  expect you.tab.count(css(".tally li")) == 8
  you.tab.reload()
  expect you.tally() == planted
  you.go_to("Copse 5×5")
  expect you.tab.count(css(".tally li")) == 4
  you.go_to("Wildwood 8×8")
  expect you.tally() == planted
}

test "the game goes on if its save is unreadable, or can't be written" {
  you = start_from("nonsense")
  you.tab.set_storage_full(true)
  you.tap(0, 1)
  you.tap(0, 0)
  expect you.news() == ["5 cells left to shade."]
}

test "one bad value in a save doesn't cost the player another grove" {
  you = start()
  you.solve_first_grove()
  you.go_to("Headwind")
  (sound, damaged) = each((`"left"`, `"west"`), (`"trail":1`, `"trail":18`))
  text = you.saved_text() else panic("nothing is saved")
  expect text.contains(sound)
  you.store_save(text.replace(sound, damaged))
  you.tab.reload()
  you.go_to("First Light, solved")
  expect you.tally() == "oak 3/3 →, ginkgo 3/3 →, pine 4/4 →"
}

test "a saved wild grove that can't be solved is replanted, and the new one is kept" {
  set_time_limit(120s)
  flawed = sample_saves.flawed_copse(each(sample_saves.Flaw.shared_trunk, :no_trees, :lone_giant))
  you = start_from(sample_saves.at_copse([flawed]))
  expect you.tab.texts(css("h2")) == ["An Unmapped Copse"] and you.tab.count(css(".tally li")) == 4
  expect exhaustive.solutions(you.saved_copse().grove()).size == 1

  replanted = you.tally()
  you.tab.reload()
  expect you.tally() == replanted
}

test "an old save loses only a redrawn grove's shading and tick" {
  you = start_from(sample_saves.at_close_quarters())
  expect you.tab.texts(css("hgroup")) == ["Grove 4 of 18 Unseen Fence"]
  expect you.tally() == "oak 1/5 ↓, ginkgo 1/4 ←, pine 1/4 ↓, maple 1/3 ↑"
  you.tab.click("Groves")
  expect you.tab.is_visible("1 of 18 solved")
  expect you.tab.texts(css(".stop.solved")) == ["1. First Light"]
  you.tab.click("Headwind")
  expect you.sees() == "o.../o.../...g/...."
  you.go_to("First Light, solved")
  expect you.tally() == "oak 3/3 →, ginkgo 3/3 →, pine 4/4 →"
}

test "a saved wild grove that has no decoy is kept, and the next one has a decoy" {
  set_time_limit(120s)
  you = start_from(sample_saves.at_copse([sample_saves.copse_without_decoy]))
  (old_copse, old_tally) = (you.saved_copse(), "oak 2/5 ←, ginkgo 1/3 →, pine 1/5 ↓, maple 1/4 ↓")
  expect you.tally() == old_tally and old_copse.owner_of(Cell(1, 0)) == 0
  expect exhaustive.decoys(old_copse.grove()).is_empty()

  you.tab.click("Plant another")
  expect not exhaustive.decoys(you.saved_copse().grove()).is_empty()
  you.tab.click("Undo")
  expect you.tally() == old_tally
  you.tab.reload()
  expect you.tally() == old_tally and you.saved_copse() == old_copse
}
