// Undo, Redo and Clear, in one grove and as the player goes from one to another.
import test_tabs { css }
import ../test_helpers/player { Player, start, start_after_two_drags, start_in }

with test_tabs

test "Undo takes back a whole stroke, and a press that changed nothing isn't a step" {
  you = start()
  you.drag([(0, 2), (0, 1), (0, 0)])
  you.tap(3, 3)
  you.tap(2, 1)
  you.tab.click("Undo")
  expect you.tally() == "oak 1/3 →, ginkgo 3/3 →, pine 1/4 →"
  you.tab.press("ctrl+z")
  expect you.news() == ["7 cells left to shade."] and you.tab.is_disabled("Undo")
  you.tab.press("ctrl+shift+z")
  expect you.sees() == "g.../g.o./g.../..p."
}

test "Undo within one grove keeps the chosen tree" {
  you = start()
  you.tap(0, 1)
  you.tab.click("Undo")
  expect you.chosen() == ["ginkgo 1/3 →"]
}

test "Clear can be undone, and Space doesn't press the button again" {
  you = start()
  you.solve_first_grove()
  you.tab.click("Clear")
  expect you.news() == ["7 cells left to shade."]
  you.tab.click("Undo")
  you.tab.press("space")
  expect you.tally() == "oak 3/3 →, ginkgo 3/3 →, pine 4/4 →"
}

test "Clear can still be undone after choosing the grove that's already open" {
  you = start()
  you.tap(0, 1)
  you.tab.click("Clear")
  you.go_to("First Light")
  you.tab.press("ctrl+z")
  expect you.news() == ["6 cells left to shade."]
}

// All that can happen without changing the shading or leaving the grove.
type Aside =
  | hint
  | room
  | wind
  | cursor
  | help
  | groves
  | same_grove
  | trunk
  | refused_tap
  | other_window
  | other_tab

fn go_through(you: Player, aside: Aside) {
  match aside {
    :hint => you.tab.press("h")
    :room => you.tab.press("r")
    :wind => you.tab.press("space")
    :cursor => you.tab.press("up")
    :help => for key in ["?", "escape"] { you.tab.press(key) }
    :groves => for key in ["g", "escape"] { you.tab.press(key) }
    :same_grove => you.go_to("First Light")
    :trunk => you.tap(2, 1)
    :refused_tap => you.tap(3, 0)
    :other_window => you.look_away()
    :other_tab => {
      other = start_in("Headwind")
      other.tap(0, 0)
      other.tab.close()
    }
  }
}

test "Undo and Redo last for as long as the player stays in a grove" {
  set_time_limit(120s)
  you = start()
  you.tap(0, 1)
  you.tap(0, 0)
  you.tab.press("ctrl+z")
  for aside in Aside.all {
    go_through(you, aside)
    for (key, cells) in [("ctrl+shift+z", 3), ("ctrl+z", 2), ("ctrl+z", 1), ("ctrl+shift+z", 2)] {
      you.tab.press(key)
      expect (aside, you.tally()) == (aside, "oak 1/3 →, ginkgo {cells}/3 →, pine 1/4 →")
    }
  }
}

test "Clear can be undone, and a stroke redone, after a visit to another grove" {
  you = start()
  you.drag([(0, 2), (0, 0)])
  you.tab.click("Clear")
  you.go_to("Headwind")
  expect you.has_no_steps()
  you.go_to("First Light")
  you.tab.click("Undo")
  expect you.tally() == "oak 1/3 →, ginkgo 3/3 →, pine 1/4 →"
  you.tab.click("Undo")
  expect you.tally() == "oak 1/3 →, ginkgo 1/3 →, pine 1/4 →" and you.tab.is_disabled("Undo")

  you.go_to("Headwind")
  you.go_to("First Light")
  you.tab.click("Redo")
  expect you.tally() == "oak 1/3 →, ginkgo 3/3 →, pine 1/4 →"
}

test "Undo acts on the open grove alone, and ends at a reload" {
  you = start_after_two_drags()
  for _ in 0..2 { you.tab.press("ctrl+z") }
  expect you.tab.texts(css("h2")) == ["Headwind"] and you.tally() == "oak 1/4 →, ginkgo 1/3 ←"
  you.go_to("First Light")
  expect you.tally() == "oak 1/3 →, ginkgo 3/3 →, pine 1/4 →" and you.tab.is_enabled("Undo")
  you.tab.reload()
  expect you.tally() == "oak 1/3 →, ginkgo 3/3 →, pine 1/4 →" and you.has_no_steps()
}

test "what was undone stays undone after a reload" {
  you = start()
  you.tap(0, 1)
  you.tab.click("Undo")
  you.tab.reload()
  expect you.news() == ["7 cells left to shade."]
}

test "what was redone stays redone after a reload" {
  you = start()
  you.tap(0, 1)
  you.tab.click("Undo")
  you.tab.click("Redo")
  you.tab.reload()
  expect you.news() == ["6 cells left to shade."]
}
