// Growing and pruning, by mouse and by touch.
import test_tabs { css }
import ../test_helpers/player { Player, start }

with test_tabs

test "a drag grows a crown, and a tap prunes it" {
  you = start()
  expect you.sees() == "..../..o./g.../..p."
  expect you.news() == ["7 cells left to shade."]

  you.drag([(0, 2), (0, 0), (1, 0)])
  you.tap(3, 3)
  expect you.sees() == "g.../g.o./g.../..pp"
  expect you.tally() == "oak 1/3 →, ginkgo 3/3 →, pine 2/4 →"
  expect you.news() == ["4 cells left to shade."]

  you.tap(0, 1)
  expect you.sees() == "..../..o./g.../..pp"
}

test "a press that can't grow anything says why" {
  you = start()
  you.tap(0, 0)
  expect you.news() == ["A crown is all in one piece. Start from a trunk, or beside its leaves."]
  you.drag([(0, 2), (0, 0)])
  you.tap(1, 0)
  expect you.news() == ["The ginkgo already has its 3 cells. Tap a leaf to prune it."]
}

test "hovering and the right button shade nothing" {
  you = start()
  you.tap(0, 2)
  you.point_at(0, 1)
  you.tab.right_click(css("canvas"))
  expect you.news() == ["7 cells left to shade."]
}

test "a second finger doesn't take over a stroke" {
  you = start()
  you.touch(0, 2)
  you.touch(3, 3, finger: 2)
  you.slide(3, 2, finger: 2)
  you.tab.finger_up(finger: 2)
  you.slide(0, 1)
  you.tab.finger_up()
  expect you.sees() == "..../g.o./g.../..p."
}

test "a thumb that rests on the edge of the picture doesn't block another finger" {
  you = start()
  you.touch(-1, 3)
  you.touch(3, 3, finger: 2)
  you.tab.finger_up(finger: 2)
  expect you.news() == ["6 cells left to shade."]
}

test "a cell beside two crowns goes to the first in the tally, unless the other is chosen" {
  you = start()
  you.tap(2, 2)
  expect you.tally() == "oak 2/3 →, ginkgo 1/3 →, pine 1/4 →"
  you.tab.click("Undo")
  you.tap(2, 3)
  you.tap(2, 2)
  expect you.tally() == "oak 1/3 →, ginkgo 1/3 →, pine 2/4 →"
}

// How many disks each tree has in the small picture of a grove, which is numbered from 1.
fn disks_in_miniature(you: Player, number: Int) -> List<Int> {
  crowns = ".stop:nth-child({number}) .miniature g"
  List.filled_by(you.tab.count(css(crowns)), i => {
    you.tab.count(css("{crowns}:nth-child({i + 1}) circle"))
  })
}

test "a drag that jumps a corner goes across first, and Groves shows what it grew" {
  you = start()
  you.drag([(0, 2), (1, 1)])
  expect you.sees() == "..../.go./gg../..p."
  you.tab.click("Groves")
  expect disks_in_miniature(you, 1) == [1, 3, 1] and disks_in_miniature(you, 2) == [1, 1]
}
