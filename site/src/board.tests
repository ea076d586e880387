import random
import test_tabs { css }
import ./test_helpers/player { Player, start, start_in }

with test_tabs

test "a drag grows a crown, and a tap prunes it" {
  you = start()
  expect you.sees() == "..../..o./g.../..p."
  expect you.news() == ["7 cells left to shade."]

  you.drag([(0, 2), (0, 0), (1, 0)])
  you.tap(3, 3)
  expect you.sees() == "g.../g.o./g.../..pp"
  expect you.tally() == "oak 1/3 →, ginkgo 3/3 →, pine 2/4 →"
  expect you.news() == ["4 cells left to shade."]

  you.tap(0, 1)
  expect you.sees() == "..../..o./g.../..pp"
}

test "a press that can't grow anything says why" {
  you = start()
  you.tap(0, 0)
  expect you.news() == ["A crown is all in one piece. Start from a trunk, or beside its leaves."]
  you.drag([(0, 2), (0, 0)])
  you.tap(1, 0)
  expect you.news() == ["The ginkgo already has its 3 cells. Tap a leaf to prune it."]
}

test "hovering and the right button shade nothing" {
  you = start()
  you.tap(0, 2)
  you.point_at(0, 1)
  you.tab.right_click(css("canvas"))
  expect you.news() == ["7 cells left to shade."]
}

test "an interrupted touch prunes nothing, and the next one works" {
  you = start()
  you.tap(0, 1)
  you.touch(0, 1)
  you.tab.cancel_touch()
  you.touch(3, 3)
  you.tab.finger_up()
  expect you.tally() == "oak 1/3 →, ginkgo 2/3 →, pine 2/4 →"
}

test "losing the focus ends a stroke, which keeps what it grew and prunes nothing" {
  you = start()
  you.point_at(0, 1)
  you.tab.pointer_down()
  you.look_away()
  you.point_at(0, 0)
  you.tab.pointer_up()
  expect you.sees() == "..../g.o./g.../..p."

  you.point_at(0, 1)
  you.tab.pointer_down()
  you.look_away()
  you.tab.pointer_up()
  expect you.sees() == "..../g.o./g.../..p."

  you.tap(0, 1)
  expect you.sees() == "..../..o./g.../..p."
}

test "a second finger doesn't take over a stroke" {
  you = start()
  you.touch(0, 2)
  you.touch(3, 3, finger: 2)
  you.slide(3, 2, finger: 2)
  you.tab.finger_up(finger: 2)
  you.slide(0, 1)
  you.tab.finger_up()
  expect you.sees() == "..../g.o./g.../..p."
}

test "a thumb that rests on the edge of the picture doesn't block another finger" {
  you = start()
  you.touch(-1, 3)
  you.touch(3, 3, finger: 2)
  you.tab.finger_up(finger: 2)
  expect you.news() == ["6 cells left to shade."]
}

test "a grove can be solved with the keys alone" {
  you = start()
  you.tab.press("up")
  expect you.cursor() == "Row 2, column 3: oak trunk, size 3, sways right."
  for key in "shift+up shift+up shift+right down enter enter".words() { you.tab.press(key) }

  expect you.cursor() == "Row 2, column 4: sky."
  expect you.sees() == "..oo/..o./g.../..p."
  for key in "down down enter shift+up down left shift+left left up shift+up shift+up".words() {
    you.tab.press(key)
  }

  expect you.tab.is_visible("Next grove")
}

test "Tab shows the cursor when it comes to the canvas" {
  you = start()
  you.tab.press_in("How to play", "tab")
  expect you.tab.is_focused(css("canvas"))
  expect you.cursor() == "Row 2, column 3: oak trunk, size 3, sways right."
}

fn expect_cursor_with_focus(you: Player) {
  expect you.tab.has_text(css("#cursor"), ", column ") == you.tab.is_focused(css("canvas"))
}

test "with the keys, the cursor shows just while the canvas has the focus" {
  set_time_limit(120s)
  you = start()
  you.solve_first_grove()
  var rng = random.new(1)
  keys = "tab shift+tab right down h r".words().list()
  for key in ["up", "tab", "enter"] + List.filled_by(40, _ => keys[rng.below(keys.size)]) {
    you.tab.press(key)
    expect_cursor_with_focus(you)
  }

  // The last column of the larger grove is outside the smaller.
  for grove in ["Heartwood", "Headwind"] {
    for _ in 0..7 { you.tab.press("right") }

    you.tab.press("g")
    you.tab.press_in(grove, "enter")
    expect you.tab.is_focused(css("canvas"))
    expect_cursor_with_focus(you)
  }
}

test "each trunk's arrow points the way that it sways" {
  you = start_in("Over the Edge")
  picture = you.look()
  for (x, y, arrow) in [(1.0, 0.0, "←"), (3.0, 2.0, "↓"), (0.0, 3.0, "↑")] {
    for (dx, dy, way) in [(0.0, -0.4, "↑"), (0.4, 0.0, "→"), (0.0, 0.4, "↓"), (-0.4, 0.0, "←")] {
      seen = picture.color(x + dx, y + dy)
      expect ((seen.r, seen.g, seen.b) == (0xff, 0xf8, 0xe4)) == (way == arrow)
    }
  }
}

test "a cell beside two crowns goes to the first in the tally, unless the other is chosen" {
  you = start()
  you.tap(2, 2)
  expect you.tally() == "oak 2/3 →, ginkgo 1/3 →, pine 1/4 →"
  you.tab.click("Undo")
  you.tap(2, 3)
  you.tap(2, 2)
  expect you.tally() == "oak 1/3 →, ginkgo 1/3 →, pine 2/4 →"
}

// How many disks each tree has in the small picture of a grove, which is numbered from 1.
fn disks_in_miniature(you: Player, number: Int) -> List<Int> {
  crowns = ".stop:nth-child({number}) .miniature g"
  List.filled_by(you.tab.count(css(crowns)), i => {
    you.tab.count(css("{crowns}:nth-child({i + 1}) circle"))
  })
}

test "a drag that jumps a corner goes across first, and Groves shows what it grew" {
  you = start()
  you.drag([(0, 2), (1, 1)])
  expect you.sees() == "..../.go./gg../..p."
  you.tab.click("Groves")
  expect disks_in_miniature(you, 1) == [1, 3, 1] and disks_in_miniature(you, 2) == [1, 1]
}

test "Ctrl with an arrow doesn't move the cursor, and a held Enter acts only once" {
  you = start()
  for key in ["up", "ctrl+up"] { you.tab.press(key) }
  expect you.cursor() == "Row 2, column 3: oak trunk, size 3, sways right."
  you.tab.press("up")
  you.tab.key_down("enter")
  for _ in 0..3 { you.tab.key_repeat("enter") }
  you.tab.key_up("enter")
  expect you.tally() == "oak 2/3 →, ginkgo 1/3 →, pine 1/4 →"
  expect you.cursor() == "Row 1, column 3: oak leaves."
}
