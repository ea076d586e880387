// Two tabs that share one save.
import test_tabs
import ../test_helpers/player { Player, start, start_after_two_drags, start_in }
import ../test_helpers/sample_saves

with test_tabs

test "two tabs share a grove's shading, and neither drags the other to its grove" {
  (one, other) = (start(), start())
  one.tap(0, 1)
  other.tap(3, 3)
  expect one.tally() == "oak 1/3 →, ginkgo 2/3 →, pine 2/4 →" and one.tab.is_disabled("Undo")

  one.go_to("Headwind")
  one.tap(0, 0)
  expect other.tally() == "oak 1/3 →, ginkgo 2/3 →, pine 2/4 →" and other.tab.is_enabled("Undo")
}

test "another tab's change to a grove that isn't open costs that grove's steps, and no other's" {
  (you, other) = (start_after_two_drags(), start())
  other.go_to("First Light")
  other.drag([(2, 1), (2, 0)])
  you.tab.click("Undo")
  expect you.tally() == "oak 1/4 →, ginkgo 1/3 ←"
  you.go_to("First Light")
  expect you.tally() == "oak 2/3 →, ginkgo 3/3 →, pine 1/4 →" and you.has_no_steps()
}

fn expect_first_light_as_left(you: Player) {
  you.go_to("First Light")
  expect you.tally() == "oak 1/3 →, ginkgo 3/3 →, pine 1/4 →"
  you.tab.click("Undo")
  expect you.tally() == "oak 1/3 →, ginkgo 1/3 →, pine 1/4 →"
}

test "another tab's change to the open grove costs no other grove's steps" {
  (you, other) = (start_after_two_drags(), start())
  other.tap(3, 3)
  expect you.tally() == "oak 2/4 →, ginkgo 2/3 ←" and you.has_no_steps()
  expect_first_light_as_left(you)
}

test "a grove keeps its steps if another tab leaves it as it was" {
  (you, other) = (start_after_two_drags(), start())
  other.go_to("First Light")
  other.tab.click("Clear")
  other.tab.click("Undo")
  expect_first_light_as_left(you)
}

test "a save that failed isn't taken for another tab's change" {
  (you, other) = (start(), start())
  you.go_to("First Light")
  you.tab.set_storage_full(true)
  you.drag([(0, 2), (0, 0)])
  you.go_to(each("Headwind", "First Light"))
  you.tab.set_storage_full(false)
  other.go_to("Over the Edge")
  expect_first_light_as_left(you)
}

test "another tab's save can't put a different puzzle on the trail" {
  you = start()
  you.tap(0, 1)
  you.store_save(sample_saves.at_false_first_light())
  expect you.tally() == "oak 1/3 →, ginkgo 2/3 →, pine 1/4 →" and you.tab.is_enabled("Undo")
  you.tab.reload()
  expect you.tally() == "oak 1/3 →, ginkgo 1/3 →, pine 1/4 →"
}

test "a grove keeps its shading and steps if another tab saves a different puzzle there" {
  you = start_after_two_drags()
  you.store_save(sample_saves.at_false_first_light())
  expect_first_light_as_left(you)
}

test "Undo can't uproot a grove that another tab has planted" {
  set_time_limit(120s)
  you = start_in("Copse 5×5")
  you.tab.click("Plant another")
  other = start()
  you.go_to(each("Copse 5×5", "Headwind"))
  other.tab.click("Plant another")
  theirs = other.tally()
  you.go_to("Copse 5×5")
  expect you.tally() == theirs and you.tab.is_disabled("Undo") and other.tab.is_enabled("Undo")
}

test "another tab's wild grove is taken, unless it's flawed" {
  set_time_limit(120s)
  you = start_in("Copse 5×5")
  planted = you.tally()
  for flaw in sample_saves.Flaw.all {
    you.store_save(sample_saves.at_copse([sample_saves.flawed_copse(flaw)]))
    expect you.tally() == planted
  }

  you.store_save(sample_saves.at_copse([sample_saves.sound_copse]))
  expect you.tally() != planted
  expect you.tally() == "oak 1/2 →, ginkgo 1/6 ↑, pine 1/3 ←, maple 1/3 →"
}
