import test_tabs { css }
import ./player { start }

with test_tabs

test "a drag grows a crown, and a tap prunes it" {
  you = start()
  expect you.sees() == "..../..o./g.../..p."
  expect you.news() == ["7 cells left to shade."]

  you.drag([(0, 2), (0, 0), (1, 0)])
  you.tap(3, 3)
  expect you.sees() == "g.../g.o./g.../..pp"
  expect you.tally() == "oak 1/3 →, ginkgo 3/3 →, pine 2/4 →"
  expect you.news() == ["4 cells left to shade."]

  you.tap(0, 1)
  expect you.sees() == "..../..o./g.../..pp"
}

test "a press that can't grow anything says why" {
  you = start()
  you.tap(0, 0)
  expect you.news() == ["A crown is all in one piece. Start from a trunk, or beside its leaves."]
  you.drag([(0, 2), (0, 0)])
  you.tap(1, 0)
  expect you.news() == ["The ginkgo already has its 3 cells. Tap a leaf to prune it."]
}

test "hovering and the right button shade nothing" {
  you = start()
  you.tap(0, 2)
  you.point_at(0, 1)
  you.tab.right_click(css("canvas"))
  expect you.news() == ["7 cells left to shade."]
}

test "an interrupted touch prunes nothing, and the next one works" {
  you = start()
  you.tap(0, 1)
  you.touch(0, 1)
  you.tab.cancel_touch()
  you.touch(3, 3)
  you.tab.finger_up()
  expect you.tally() == "oak 1/3 →, ginkgo 2/3 →, pine 2/4 →"
}

test "a second finger doesn't take over a stroke" {
  you = start()
  you.touch(0, 2)
  you.touch(3, 3, finger: 2)
  you.slide(3, 2, finger: 2)
  you.tab.finger_up(finger: 2)
  you.slide(0, 1)
  you.tab.finger_up()
  expect you.sees() == "..../g.o./g.../..p."
}
