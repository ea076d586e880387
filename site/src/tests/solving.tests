// What a solved grove does.
import test_tabs { TestColor, css, wait }
import ../test_helpers/player { Player, start }

with test_tabs

test "README.md's example solves First Light" {
  you = start()
  you.tap(1, 3)
  you.drag([(2, 3), (3, 3), (3, 2)])
  you.drag([(0, 2), (0, 0)])
  you.drag([(2, 1), (2, 0), (3, 0)])
  expect you.sees() == "g.oo/g.o./g..p/.ppp"
  you.tab.click("Next grove")
  expect you.title() == "Headwind"
}

test "solving a grove leads on to the next, and it stays ticked even if it's cleared" {
  you = start()
  expect not you.tab.is_visible("Next grove")
  you.solve_first_grove()
  you.tab.click("Next grove")
  expect you.tab.texts(css("hgroup")) == ["Grove 2 of 18 Headwind"]
  expect you.sees() == "..../o.../...g/...." and you.tab.is_disabled("Undo")

  you.go_to("First Light, solved")
  you.tab.click("Clear")
  you.tab.click("Groves")
  expect you.tab.is_visible("1 of 18 solved")
  expect you.tab.texts(css(".stop.solved")) == ["1. First Light"]
}

// The colors along a line through the first column of crowns, where no cloud shows.
fn ginkgo_colors(you: Player) -> List<TestColor> {
  picture = you.picture()
  List.filled_by(6, i => picture.color(0.15, F64(i) * 0.3))
}

test "a solved canopy says so, sways, and isn't spoiled by a stray tap" {
  you = start()
  you.solve_first_grove()
  you.tap(0, 0)
  expect you.news() == ["Every crown keeps its distance, in calm and in wind."]
  wait(3s)
  before = ginkgo_colors(you)
  expect you.sees() == "g.oo/g.o./g..p/.ppp"
  expect ginkgo_colors(you) != before
}

test "nothing sways for someone who has asked for less motion" {
  you = start()
  you.tab.set_reduced_motion(true)
  you.solve_first_grove()
  wait(1s)
  before = ginkgo_colors(you)
  wait(1s)
  expect ginkgo_colors(you) == before
}
