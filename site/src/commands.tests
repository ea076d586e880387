import test_tabs { becomes_true, css, role }
import ./test_helpers/player { Player, start, start_in }

with test_tabs

test "Undo takes back a whole stroke, and a press that changed nothing isn't a step" {
  you = start()
  you.drag([(0, 2), (0, 1), (0, 0)])
  you.tap(3, 3)
  you.tap(2, 1)
  you.tab.click("Undo")
  expect you.tally() == "oak 1/3 →, ginkgo 3/3 →, pine 1/4 →"
  you.tab.press("ctrl+z")
  expect you.news() == ["7 cells left to shade."] and you.tab.is_disabled("Undo")
  you.tab.press("ctrl+shift+z")
  expect you.sees() == "g.../g.o./g.../..p."
}

test "what was undone stays undone after a reload" {
  you = start()
  you.tap(0, 1)
  you.tab.click("Undo")
  you.tab.reload()
  expect you.news() == ["7 cells left to shade."]
}

test "what was redone stays redone after a reload" {
  you = start()
  you.tap(0, 1)
  you.tab.click("Undo")
  you.tab.click("Redo")
  you.tab.reload()
  expect you.news() == ["6 cells left to shade."]
}

test "opening a dialog in the middle of a tap prunes nothing" {
  you = start()
  you.tap(0, 1)
  you.tab.pointer_down()
  you.tab.press("g")
  expect you.tab.is_visible(role(:dialog))
  you.tab.press("escape")
  you.tab.pointer_up()
  expect you.news() == ["6 cells left to shade."]
}

test "Undo in the middle of a stroke ends it" {
  you = start()
  you.point_at(0, 1)
  you.tab.pointer_down()
  you.tab.press("ctrl+z")
  you.point_at(0, 3)
  you.tab.pointer_up()
  expect you.news() == ["7 cells left to shade."] and you.tab.is_enabled("Redo")
}

test "Clear can be undone, and Space doesn't press the button again" {
  you = start()
  you.solve_first_grove()
  you.tab.click("Clear")
  expect you.news() == ["7 cells left to shade."]
  you.tab.click("Undo")
  you.tab.press("space")
  expect you.tally() == "oak 3/3 →, ginkgo 3/3 →, pine 4/4 →"
}

test "Clear can still be undone after choosing the grove that's already open" {
  you = start()
  you.tap(0, 1)
  you.tab.click("Clear")
  you.go_to("First Light")
  you.tab.press("ctrl+z")
  expect you.news() == ["6 cells left to shade."]
}

// All that can happen without changing the shading or leaving the grove.
type Aside =
  | hint
  | room
  | wind
  | cursor
  | help
  | groves
  | same_grove
  | trunk
  | refused_tap
  | other_window
  | other_tab

fn go_through(you: Player, aside: Aside) {
  match aside {
    :hint => you.tab.press("h")
    :room => you.tab.press("r")
    :wind => you.tab.press("space")
    :cursor => you.tab.press("up")
    :help => for key in ["?", "escape"] { you.tab.press(key) }
    :groves => for key in ["g", "escape"] { you.tab.press(key) }
    :same_grove => you.go_to("First Light")
    :trunk => you.tap(2, 1)
    :refused_tap => you.tap(3, 0)
    :other_window => you.look_away()
    :other_tab => {
      other = start_in("Headwind")
      other.tap(0, 0)
      other.tab.close()
    }
  }
}

test "Undo and Redo last for as long as the player stays in a grove" {
  set_time_limit(120s)
  you = start()
  you.tap(0, 1)
  you.tap(0, 0)
  you.tab.press("ctrl+z")
  for aside in Aside.all {
    go_through(you, aside)
    for (key, cells) in [("ctrl+shift+z", 3), ("ctrl+z", 2), ("ctrl+z", 1), ("ctrl+shift+z", 2)] {
      you.tab.press(key)
      expect (aside, you.tally()) == (aside, "oak 1/3 →, ginkgo {cells}/3 →, pine 1/4 →")
    }
  }
}

test "opening the help in a gust doesn't leave the wind blowing" {
  you = start()
  you.tab.key_down("space")
  you.tab.click("How to play")
  you.tab.key_up("space")
  expect you.tab.is_visible(role(:dialog))
  you.tab.click("Back to the trees")
  expect you.sees() == "..../..o./g.../..p."
}

test "the groves stay open if they're opened while Space is held for the wind" {
  you = start()
  you.tab.key_down("space")
  you.tab.click("Groves")
  you.tab.key_repeat("space")
  you.tab.key_up("space")
  expect you.tab.is_visible(role(:dialog))
}

test "a key that's held as a dialog opens presses nothing, but works when it's pressed again" {
  set_time_limit(120s)
  you = start()
  for (opener, closer) in [("Groves", "Copse 5×5"), ("How to play", "Back to the trees")] {
    for key in ["space", "enter"] {
      you.tab.focus("Hold for wind")
      you.tab.key_down(key)
      you.tab.click(opener)
      you.tab.key_repeat(key)
      you.tab.key_up(key)
      expect you.tab.is_visible(role(:dialog))
      you.tab.press_in(closer, key)
      expect not you.tab.is_visible(role(:dialog))
    }
  }
}

test "a held key's repeats still scroll How to play" {
  you = start()
  you.tab.resize(390, 400)
  you.tab.key_down("space")
  you.tab.click("How to play")
  top = you.tab.bounding_box(css(".help h2")).y
  you.tab.key_repeat("space")
  expect becomes_true(5s, () => you.tab.bounding_box(css(".help h2")).y < top)
}
