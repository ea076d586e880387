import test_tabs { css, role, wait }
import ./rules/canopy { Canopy }
import ./rules/grid { Cell }
import ./rules/reasoning
import ./test_helpers/exhaustive
import ./test_helpers/player { Player, start, start_from, start_in }
import ./test_helpers/sample_saves
import ./words

with test_tabs

test "solving a grove leads on to the next, and it stays ticked even if it's cleared" {
  you = start()
  expect not you.tab.is_visible("Next grove")
  you.solve_first_grove()
  you.tab.click("Next grove")
  expect you.tab.texts(css("hgroup")) == ["Grove 2 of 18 Headwind"]
  expect you.sees() == "..../o.../...g/...." and you.tab.is_disabled("Undo")

  you.go_to("First Light, solved")
  you.tab.click("Clear")
  you.tab.click("Groves")
  expect you.tab.is_visible("1 of 18 solved")
  expect you.tab.texts(css(".stop.solved")) == ["1. First Light"]
}

test "crowns that are apart in calm are warned of in wind alone" {
  you = start_in("Headwind")
  you.tap(1, 1)
  you.tap(3, 1)
  expect you.news() == ["In wind the oak and the ginkgo overlap."]
  you.tap(3, 1)
  expect you.news() == ["In wind the oak and the ginkgo share a side."]
  calm = you.look()
  expect calm.flags(1, 1) == ["wind"] and calm.flags(3, 2) == ["wind"] and calm.flags(0, 1) == []

  you.tab.key_down("space")
  gust = you.look()
  expect gust.crowns() == "..../.oo./..g./...."
  expect gust.flags(2, 1) == ["wind"] and gust.flags(1, 1) == []
}

const decoy_news: List<Text> = [
  "This would stand in calm. Hold the wind to see what goes wrong.",
  "In wind the oak and the ginkgo share a side.",
]

fn with_decoy() -> Player {
  you = start_in("Headwind")
  you.drag([(0, 1), (0, 0), (2, 0)])
  you.drag([(3, 2), (1, 2)])
  you
}

test "a decoy is said to stand in calm, with Room on or off, and a calm collision isn't one" {
  you = with_decoy()
  expect you.news() == decoy_news
  you.tab.click("Room")
  expect you.news() == decoy_news
  you.tab.click("Room")
  you.tab.click("Undo")
  you.drag([(3, 2), (3, 0)])
  expect you.news()
    == ["In calm the oak and the ginkgo share a side.", "In wind the oak and the ginkgo overlap."]
}

test "a hint or a refusal takes the place of the news of a decoy" {
  you = with_decoy()
  you.tab.click("Hint")
  expect you.news() == [
    "The ginkgo can’t keep the ringed leaf, at row 3, column 2. Tap it to prune it.",
    decoy_news[1],
  ]
  you.tap(3, 3)
  expect you.news()
    == ["The ginkgo already has its 3 cells. Tap a leaf to prune it.", decoy_news[1]]
  you.tap(3, 2)
  expect you.news() == decoy_news
}

test "a reload keeps the place, and each grove's shading" {
  you = start()
  you.tap(0, 1)
  you.go_to("Headwind")
  you.tap(3, 3)
  you.tab.reload()
  expect you.tally() == "oak 1/4 →, ginkgo 2/3 ←"
  you.go_to("First Light")
  expect you.tally() == "oak 1/3 →, ginkgo 2/3 →, pine 1/4 →"
}

test "the game goes on if its save is unreadable, or can't be written" {
  you = start_from("nonsense")
  you.tab.set_storage_full(true)
  you.tap(0, 1)
  you.tap(0, 0)
  expect you.news() == ["5 cells left to shade."]
}

test "one bad value in a save doesn't cost the player another grove" {
  you = start()
  you.solve_first_grove()
  you.go_to("Headwind")
  (sound, damaged) = each((`"left"`, `"west"`), (`"trail":1`, `"trail":18`))
  text = you.saved_text() else panic("nothing is saved")
  expect text.contains(sound)
  you.store_save(text.replace(sound, damaged))
  you.tab.reload()
  you.go_to("First Light, solved")
  expect you.tally() == "oak 3/3 →, ginkgo 3/3 →, pine 4/4 →"
}

test "a wild grove waits for the player to come back to it" {
  set_time_limit(120s)
  you = start_in("Wildwood 8×8")
  planted = you.tally()
  expect you.tab.count(css(".tally li")) == 8
  you.tab.reload()
  expect you.tally() == planted
  you.go_to("Copse 5×5")
  expect you.tab.count(css(".tally li")) == 4
  you.go_to("Wildwood 8×8")
  expect you.tally() == planted
}

test "a solved wild grove gives way to a new one, and Undo brings it back swaying" {
  set_time_limit(120s)
  you = start_in("Copse 5×5")
  first = you.saved_copse()
  for crown in reasoning.work_out(first).canopy.crowns {
    for cell in crown.cells { you.tap(cell.x, cell.y) }
  }

  solved = you.saved_copse()
  expect you.tab.count(role(:button, "Plant another")) == 1
  you.tab.click("Plant another")
  expect you.saved_copse().is_bare() and you.saved_copse() != first
  expect you.tab.is_disabled("Clear") and you.chosen().is_empty()
  expect shows_numbers(you) and you.saved_notes().was_solved(:wild(:copse))

  you.tab.click("Hint")
  expect you.chosen().size == 1
  you.tab.click("Undo")
  expect you.saved_copse() == solved and you.chosen().is_empty()
  expect you.news() == ["Every crown keeps its distance, in calm and in wind."]
  expect not shows_numbers(you)
}

// The trunks' pale badges fade out as the sway sets in.
fn shows_numbers(you: Player) -> Bool {
  wait(2s)
  picture = you.picture()
  you.saved_copse().grove().trees.all(tree => {
    seen = picture.color(F64(tree.trunk.x) + 0.18, F64(tree.trunk.y))
    seen.r > 240 and seen.g > 240
  })
}

test "an unsolved wild grove gives way to a new one, and Undo and Redo go between the two" {
  set_time_limit(120s)
  you = start_in("Copse 5×5")
  grow_a_leaf(you, you.saved_copse())
  (first, first_tally, first_picture) = (you.saved_copse(), you.tally(), you.sees())
  you.tab.click("Hint")
  expect you.tab.is_visible(css(".hint"))
  you.tab.click("Plant another")
  (second, second_picture) = (you.saved_copse(), you.sees())
  expect second.is_bare() and second.grove() != first.grove()
  expect not you.tab.is_visible(css(".hint"))
  for i, seen in second_picture.replace("/", "").bytes {
    expect (seen == '.') == (second.owner_of(Cell(i % 5, i / 5)) is none)
  }

  you.tab.click("Undo")
  expect you.saved_copse() == first and you.sees() == first_picture
  you.tab.click("Redo")
  expect you.saved_copse() == second and you.sees() == second_picture
  you.tab.click("Undo")
  you.tab.reload()
  expect you.tally() == first_tally and you.saved_copse() == first
}

fn grow_a_leaf(you: Player, bare: Canopy) {
  cell = reasoning.deductions(bare)[0].cell
  you.tap(cell.x, cell.y)
  expect you.tab.is_enabled("Clear")
}

test "Plant another isn't on the trail, and neither it nor its Undo touches another grove" {
  set_time_limit(120s)
  you = start()
  expect not you.tab.is_visible("Plant another")
  you.solve_first_grove()
  expect you.tab.is_visible("Next grove") and not you.tab.is_visible("Plant another")
  you.go_to("Wood 6×6")
  wood = you.saved_notes().canopy_at(:wild(:wood)) else panic("no wood is saved")
  grow_a_leaf(you, wood)
  wood_tally = you.tally()

  you.go_to("Copse 5×5")
  (before, copse_tally) = (you.saved_notes(), you.tally())
  for _ in 0..3 { you.tab.click("Plant another") }
  for _ in 0..3 { you.tab.click("Undo") }
  expect you.tally() == copse_tally and you.tab.is_disabled("Undo") and you.saved_notes() == before
  you.go_to("Wood 6×6")
  expect you.tally() == wood_tally and you.tab.is_enabled("Undo") and you.tab.is_disabled("Redo")
  you.tab.click("Groves")
  expect you.tab.texts(css(".stop.solved")) == ["1. First Light"]
}

test "no refusal, hint or chosen tree is carried from one wild grove to another" {
  set_time_limit(120s)
  you = start_in("Copse 5×5")
  for is_refused in [false, true] {
    for button in ["Plant another", "Undo", "Redo"] {
      you.tab.click("Hint")
      if is_refused { tap_far_sky(you) }
      expect you.chosen().size == 1
      you.tab.click(button)
      expect you.news() == [words.progress(you.saved_copse())]
      expect you.chosen().is_empty()
    }
  }
}

fn tap_far_sky(you: Player) {
  trees = you.saved_copse().grove().trees
  cells = List.filled_by(25, i => Cell(i % 5, i / 5))
  far = cells.filter(cell => trees.all(tree => tree.trunk.distance(cell) > 1))[0]
  you.tap(far.x, far.y)
  expect you.news()[0].starts_with("A crown is all in one piece.")
}

test "the keys can plant another grove, and bring back the old one after a visit elsewhere" {
  set_time_limit(120s)
  you = start_in("Copse 5×5")
  first = you.saved_copse()
  for key in ["up", "tab", "enter"] { you.tab.press(key) }
  expect you.saved_copse() != first and you.tab.is_focused("Plant another")
  you.go_to("Headwind")
  you.go_to("Copse 5×5")
  you.tab.press("ctrl+z")
  expect you.saved_copse() == first
}

test "a saved wild grove that can't be solved is replanted, and the new one is kept" {
  set_time_limit(120s)
  flawed = sample_saves.flawed_copse(each(sample_saves.Flaw.shared_trunk, :no_trees, :lone_giant))
  you = start_from(sample_saves.at_copse([flawed]))
  expect you.tab.texts(css("h2")) == ["An Unmapped Copse"] and you.tab.count(css(".tally li")) == 4
  expect exhaustive.solutions(you.saved_copse().grove()).size == 1

  replanted = you.tally()
  you.tab.reload()
  expect you.tally() == replanted
}

test "an old save loses only a redrawn grove's shading and tick" {
  you = start_from(sample_saves.at_close_quarters())
  expect you.tab.texts(css("hgroup")) == ["Grove 4 of 18 Unseen Fence"]
  expect you.tally() == "oak 1/5 ↓, ginkgo 1/4 ←, pine 1/4 ↓, maple 1/3 ↑"
  you.tab.click("Groves")
  expect you.tab.is_visible("1 of 18 solved")
  expect you.tab.texts(css(".stop.solved")) == ["1. First Light"]
  you.tab.click("Headwind")
  expect you.sees() == "o.../o.../...g/...."
  you.go_to("First Light, solved")
  expect you.tally() == "oak 3/3 →, ginkgo 3/3 →, pine 4/4 →"
}

test "a saved wild grove that has no decoy is kept, and the next one has a decoy" {
  set_time_limit(120s)
  you = start_from(sample_saves.at_copse([sample_saves.copse_without_decoy]))
  (old_copse, old_tally) = (you.saved_copse(), "oak 2/5 ←, ginkgo 1/3 →, pine 1/5 ↓, maple 1/4 ↓")
  expect you.tally() == old_tally and old_copse.owner_of(Cell(1, 0)) == 0
  expect exhaustive.decoys(old_copse.grove()).is_empty()

  you.tab.click("Plant another")
  expect not exhaustive.decoys(you.saved_copse().grove()).is_empty()
  you.tab.click("Undo")
  expect you.tally() == old_tally
  you.tab.reload()
  expect you.tally() == old_tally and you.saved_copse() == old_copse
}
