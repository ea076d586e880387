import test_tabs { role }
import ./player { start }

with test_tabs

test "Undo takes back a whole stroke, and a press that changed nothing isn't a step" {
  you = start()
  you.drag([(0, 2), (0, 1), (0, 0)])
  you.tap(3, 3)
  you.tap(2, 1)
  you.tab.click("Undo")
  expect you.tally() == "oak 1/3 →, ginkgo 3/3 →, pine 1/4 →"
  you.tab.press("ctrl+z")
  expect you.news() == ["7 cells left to shade."] and you.tab.is_disabled("Undo")
  you.tab.press("ctrl+shift+z")
  expect you.sees() == "g.../g.o./g.../..p."
}

test "Undo in the middle of a stroke ends it" {
  you = start()
  you.point_at(0, 1)
  you.tab.pointer_down()
  you.tab.press("ctrl+z")
  you.point_at(0, 3)
  you.tab.pointer_up()
  expect you.news() == ["7 cells left to shade."] and you.tab.is_enabled("Redo")
}

test "Clear can be undone, and Space doesn't press the button again" {
  you = start()
  you.solve_first_grove()
  you.tab.click("Clear")
  expect you.news() == ["7 cells left to shade."]
  you.tab.click("Undo")
  you.tab.press("space")
  expect you.tally() == "oak 3/3 →, ginkgo 3/3 →, pine 4/4 →"
}

test "opening the help in a gust doesn't leave the wind blowing" {
  you = start()
  you.tab.key_down("space")
  you.tab.click("How to play")
  you.tab.key_up("space")
  expect you.tab.is_visible(role(:dialog))
  you.tab.click("Back to the trees")
  expect you.sees() == "..../..o./g.../..p."
}
