// Replacing a wild grove, and bringing the old one back.
import test_tabs { css, role, wait }
import ../rules/canopy { Canopy }
import ../rules/grid { Cell }
import ../rules/reasoning
import ../test_helpers/player { Player, start, start_in }
import ../words

with test_tabs

// The trunks' pale badges fade out as the sway sets in.
fn shows_numbers(you: Player) -> Bool {
  wait(2s)
  picture = you.picture()
  you.saved_copse().grove().trees.all(tree => {
    seen = picture.color(F64(tree.trunk.x) + 0.18, F64(tree.trunk.y))
    seen.r > 240 and seen.g > 240
  })
}

test "a solved wild grove gives way to a new one, and Undo brings it back swaying" {
  set_time_limit(120s)
  you = start_in("Copse 5×5")
  first = you.saved_copse()
  for crown in reasoning.work_out(first).canopy.crowns {
    for cell in crown.cells { you.tap(cell.x, cell.y) }
  }

  solved = you.saved_copse()
  expect you.tab.count(role(:button, "Plant another")) == 1
  you.tab.click("Plant another")
  expect you.saved_copse().is_bare() and you.saved_copse() != first
  expect you.tab.is_disabled("Clear") and you.chosen().is_empty()
  expect shows_numbers(you) and you.saved_notes().was_solved(:wild(:copse))

  you.tab.click("Hint")
  expect you.chosen().size == 1
  you.tab.click("Undo")
  expect you.saved_copse() == solved and you.chosen().is_empty()
  expect you.news() == ["Every crown keeps its distance, in calm and in wind."]
  expect not shows_numbers(you)
}

fn grow_a_leaf(you: Player, bare: Canopy) {
  cell = reasoning.deductions(bare)[0].cell
  you.tap(cell.x, cell.y)
  expect you.tab.is_enabled("Clear")
}

test "an unsolved wild grove gives way to a new one, and Undo and Redo go between the two" {
  set_time_limit(120s)
  you = start_in("Copse 5×5")
  grow_a_leaf(you, you.saved_copse())
  (first, first_tally, first_picture) = (you.saved_copse(), you.tally(), you.sees())
  you.tab.click("Hint")
  expect you.tab.is_visible(css(".hint"))
  you.tab.click("Plant another")
  (second, second_picture) = (you.saved_copse(), you.sees())
  expect second.is_bare() and second.grove() != first.grove()
  expect not you.tab.is_visible(css(".hint"))
  for i, seen in second_picture.replace("/", "").bytes {
    expect (seen == '.') == (second.owner_of(Cell(i % 5, i / 5)) is none)
  }

  you.tab.click("Undo")
  expect you.saved_copse() == first and you.sees() == first_picture
  you.tab.click("Redo")
  expect you.saved_copse() == second and you.sees() == second_picture
  you.tab.click("Undo")
  you.tab.reload()
  expect you.tally() == first_tally and you.saved_copse() == first
}

test "Plant another isn't on the trail, and neither it nor its Undo touches another grove" {
  set_time_limit(120s)
  you = start()
  expect not you.tab.is_visible("Plant another")
  you.solve_first_grove()
  expect you.tab.is_visible("Next grove") and not you.tab.is_visible("Plant another")
  you.go_to("Wood 6×6")
  wood = you.saved_notes().canopy_at(:wild(:wood)) else panic("no wood is saved")
  grow_a_leaf(you, wood)
  wood_tally = you.tally()

  you.go_to("Copse 5×5")
  (before, copse_tally) = (you.saved_notes(), you.tally())
  for _ in 0..3 { you.tab.click("Plant another") }
  for _ in 0..3 { you.tab.click("Undo") }
  expect you.tally() == copse_tally and you.tab.is_disabled("Undo") and you.saved_notes() == before
  you.go_to("Wood 6×6")
  expect you.tally() == wood_tally and you.tab.is_enabled("Undo") and you.tab.is_disabled("Redo")
  you.tab.click("Groves")
  expect you.tab.texts(css(".stop.solved")) == ["1. First Light"]
}

fn tap_far_sky(you: Player) {
  trees = you.saved_copse().grove().trees
  cells = List.filled_by(25, i => Cell(i % 5, i / 5))
  far = cells.filter(cell => trees.all(tree => tree.trunk.distance(cell) > 1))[0]
  you.tap(far.x, far.y)
  expect you.news()[0].starts_with("A crown is all in one piece.")
}

test "no refusal, hint or chosen tree is carried from one wild grove to another" {
  set_time_limit(120s)
  you = start_in("Copse 5×5")
  for is_refused in [false, true] {
    for button in ["Plant another", "Undo", "Redo"] {
      you.tab.click("Hint")
      if is_refused { tap_far_sky(you) }
      expect you.chosen().size == 1
      you.tab.click(button)
      expect you.news() == [words.progress(you.saved_copse())]
      expect you.chosen().is_empty()
    }
  }
}

test "the keys can plant another grove, and bring back the old one after a visit elsewhere" {
  set_time_limit(120s)
  you = start_in("Copse 5×5")
  first = you.saved_copse()
  for key in ["up", "tab", "enter"] { you.tab.press(key) }
  expect you.saved_copse() != first and you.tab.is_focused("Plant another")
  you.go_to("Headwind")
  you.go_to("Copse 5×5")
  you.tab.press("ctrl+z")
  expect you.saved_copse() == first
}
