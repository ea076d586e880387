// Undo and Redo, as the player goes from one grove to another.
import test_tabs { css }
import ./test_helpers/player { Player, start }
import ./test_helpers/sample_saves

with test_tabs

fn has_no_steps(you: Player) -> Bool { you.tab.is_disabled("Undo") and you.tab.is_disabled("Redo") }

test "Clear can be undone, and a stroke redone, after a visit to another grove" {
  you = start()
  you.drag([(0, 2), (0, 0)])
  you.tab.click("Clear")
  you.go_to("Headwind")
  expect has_no_steps(you)
  you.go_to("First Light")
  you.tab.click("Undo")
  expect you.tally() == "oak 1/3 →, ginkgo 3/3 →, pine 1/4 →"
  you.tab.click("Undo")
  expect you.tally() == "oak 1/3 →, ginkgo 1/3 →, pine 1/4 →" and you.tab.is_disabled("Undo")

  you.go_to("Headwind")
  you.go_to("First Light")
  you.tab.click("Redo")
  expect you.tally() == "oak 1/3 →, ginkgo 3/3 →, pine 1/4 →"
}

// The player has filled First Light's ginkgo, and is in Headwind, where the oak has one leaf.
fn after_two_drags() -> Player {
  you = start()
  you.drag([(0, 2), (0, 0)])
  you.go_to("Headwind")
  you.drag([(0, 1), (0, 0)])
  expect you.tally() == "oak 2/4 →, ginkgo 1/3 ←"
  you
}

test "Undo acts on the open grove alone, and ends at a reload" {
  you = after_two_drags()
  for _ in 0..2 { you.tab.press("ctrl+z") }
  expect you.tab.texts(css("h2")) == ["Headwind"] and you.tally() == "oak 1/4 →, ginkgo 1/3 ←"
  you.go_to("First Light")
  expect you.tally() == "oak 1/3 →, ginkgo 3/3 →, pine 1/4 →" and you.tab.is_enabled("Undo")
  you.tab.reload()
  expect you.tally() == "oak 1/3 →, ginkgo 3/3 →, pine 1/4 →" and has_no_steps(you)
}

test "another tab's change to a grove that isn't open costs that grove's steps, and no other's" {
  (you, other) = (after_two_drags(), start())
  other.go_to("First Light")
  other.drag([(2, 1), (2, 0)])
  you.tab.click("Undo")
  expect you.tally() == "oak 1/4 →, ginkgo 1/3 ←"
  you.go_to("First Light")
  expect you.tally() == "oak 2/3 →, ginkgo 3/3 →, pine 1/4 →" and has_no_steps(you)
}

test "another tab's change to the open grove costs no other grove's steps" {
  (you, other) = (after_two_drags(), start())
  other.tap(3, 3)
  expect you.tally() == "oak 2/4 →, ginkgo 2/3 ←" and has_no_steps(you)
  expect_first_light_as_left(you)
}

test "a grove keeps its steps if another tab leaves it as it was" {
  (you, other) = (after_two_drags(), start())
  other.go_to("First Light")
  other.tab.click("Clear")
  other.tab.click("Undo")
  expect_first_light_as_left(you)
}

test "a grove keeps its shading and steps if another tab saves a different puzzle there" {
  you = after_two_drags()
  you.store_save(sample_saves.at_false_first_light())
  expect_first_light_as_left(you)
}

test "a save that failed isn't taken for another tab's change" {
  (you, other) = (start(), start())
  you.go_to("First Light")
  you.tab.set_storage_full(true)
  you.drag([(0, 2), (0, 0)])
  you.go_to(each("Headwind", "First Light"))
  you.tab.set_storage_full(false)
  other.go_to("Over the Edge")
  expect_first_light_as_left(you)
}

fn expect_first_light_as_left(you: Player) {
  you.go_to("First Light")
  expect you.tally() == "oak 1/3 →, ginkgo 3/3 →, pine 1/4 →"
  you.tab.click("Undo")
  expect you.tally() == "oak 1/3 →, ginkgo 1/3 →, pine 1/4 →"
}
