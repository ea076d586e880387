// What a gust, a dialog, Undo or a loss of focus does to a press or a growing drag. The tests of an
// interrupted move are with the other moves.
import test_tabs { css, role }
import ../test_helpers/player { start, start_in }

with test_tabs

test "nothing is shaded while the crowns are blown out of place" {
  you = start()
  you.point_at(0, 2)
  you.tab.pointer_down()
  you.tab.key_down("space")
  you.point_at(0, 1)
  you.tab.pointer_up()
  you.tap(3, 3)
  you.tab.key_up("space")
  expect you.news() == ["7 cells left to shade."]
}

test "a tap that ends in a gust prunes nothing" {
  you = start()
  you.tap(0, 1)
  you.tab.pointer_down()
  you.tab.key_down("space")
  you.tab.pointer_up()
  expect you.news() == ["6 cells left to shade."]
}

test "a drag that goes on in a gust ends there, and what it grew is one step" {
  you = start()
  you.hold([(0, 2), (0, 1)])
  you.tab.key_down("space")
  you.point_at(1, 1)
  you.tab.key_up("space")
  you.point_at(0, 0)
  you.tab.pointer_up()
  expect you.tally() == "oak 1/3 →, ginkgo 2/3 →, pine 1/4 →"
  expect you.news() == ["6 cells left to shade."]
  you.tab.click("Undo")
  expect you.tally() == "oak 1/3 →, ginkgo 1/3 →, pine 1/4 →" and you.tab.is_disabled("Undo")
}

test "a press on a leaf stays a tap through a gust only if the pointer doesn't stir" {
  you = start()
  you.tap(0, 1)
  (left, top) = you.picture().pixel(0.0, 1.0)
  for (stirs, cells) in [(true, 2), (false, 1)] {
    you.hold([(0, 1)])
    you.tab.key_down("space")
    if stirs { you.tab.point_at(css("canvas"), left + 3.0, top) }
    you.tab.key_up("space")
    you.tab.pointer_up()
    expect you.tally() == "oak 1/3 →, ginkgo {cells}/3 →, pine 1/4 →"
  }
}

test "a gust that passes while the pointer is still ends a move, but not a tap or a growing drag" {
  you = start_in("Headwind")
  you.hold([(0, 1), (0, 0)])
  you.tab.press("space")
  you.point_at(2, 0)
  you.tab.pointer_up()

  you.hold([(2, 0)])
  you.tab.press("space")
  you.point_at(1, 1)
  you.tab.pointer_up()
  expect you.sees() == "ooo./o.../...g/...." and you.news() == ["2 cells left to shade."]

  you.hold([(2, 0)])
  you.tab.press("space")
  you.tab.pointer_up()
  expect you.tally() == "oak 3/4 →, ginkgo 1/3 ←"
}

test "an interrupted touch prunes nothing, and the next one works" {
  you = start()
  you.tap(0, 1)
  you.touch(0, 1)
  you.tab.cancel_touch()
  you.touch(3, 3)
  you.tab.finger_up()
  expect you.tally() == "oak 1/3 →, ginkgo 2/3 →, pine 2/4 →"
}

test "losing the focus ends a stroke, which keeps what it grew and prunes nothing" {
  you = start()
  you.point_at(0, 1)
  you.tab.pointer_down()
  you.look_away()
  you.point_at(0, 0)
  you.tab.pointer_up()
  expect you.sees() == "..../g.o./g.../..p."

  you.point_at(0, 1)
  you.tab.pointer_down()
  you.look_away()
  you.tab.pointer_up()
  expect you.sees() == "..../g.o./g.../..p."

  you.tap(0, 1)
  expect you.sees() == "..../..o./g.../..p."
}

test "opening a dialog in the middle of a tap prunes nothing" {
  you = start()
  you.tap(0, 1)
  you.tab.pointer_down()
  you.tab.press("g")
  expect you.tab.is_visible(role(:dialog))
  you.tab.press("escape")
  you.tab.pointer_up()
  expect you.news() == ["6 cells left to shade."]
}

test "Undo in the middle of a stroke ends it" {
  you = start()
  you.point_at(0, 1)
  you.tab.pointer_down()
  you.tab.press("ctrl+z")
  you.point_at(0, 3)
  you.tab.pointer_up()
  expect you.news() == ["7 cells left to shade."] and you.tab.is_enabled("Redo")
}
