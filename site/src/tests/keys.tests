// Playing by keyboard: the cursor, and what Enter and the arrows do.
import random
import test_tabs { css }
import ../test_helpers/player { Player, start }

with test_tabs

test "a grove can be solved with the keys alone" {
  you = start()
  you.tab.press("up")
  expect you.cursor() == "Row 2, column 3: oak trunk, size 3, sways right."
  for key in "shift+up shift+up shift+right down enter enter".words() { you.tab.press(key) }

  expect you.cursor() == "Row 2, column 4: sky."
  expect you.sees() == "..oo/..o./g.../..p."
  for key in "down down enter shift+up down left shift+left left up shift+up shift+up".words() {
    you.tab.press(key)
  }

  expect you.tab.is_visible("Next grove")
}

test "Ctrl with an arrow doesn't move the cursor, and a held Enter acts only once" {
  you = start()
  for key in ["up", "ctrl+up"] { you.tab.press(key) }
  expect you.cursor() == "Row 2, column 3: oak trunk, size 3, sways right."
  you.tab.press("up")
  you.tab.key_down("enter")
  for _ in 0..3 { you.tab.key_repeat("enter") }
  you.tab.key_up("enter")
  expect you.tally() == "oak 2/3 →, ginkgo 1/3 →, pine 1/4 →"
  expect you.cursor() == "Row 1, column 3: oak leaves."
}

test "Tab shows the cursor when it comes to the canvas" {
  you = start()
  you.tab.press_in("How to play", "tab")
  expect you.tab.is_focused(css("canvas"))
  expect you.cursor() == "Row 2, column 3: oak trunk, size 3, sways right."
}

fn expect_cursor_with_focus(you: Player) {
  expect you.tab.has_text(css("#cursor"), ", column ") == you.tab.is_focused(css("canvas"))
}

test "with the keys, the cursor shows just while the canvas has the focus" {
  set_time_limit(120s)
  you = start()
  you.solve_first_grove()
  var rng = random.new(1)
  keys = "tab shift+tab right down h r".words().list()
  for key in ["up", "tab", "enter"] + List.filled_by(40, _ => keys[rng.below(keys.size)]) {
    you.tab.press(key)
    expect_cursor_with_focus(you)
  }

  // The last column of the larger grove is outside the smaller.
  for grove in ["Heartwood", "Headwind"] {
    for _ in 0..7 { you.tab.press("right") }

    you.tab.press("g")
    you.tab.press_in(grove, "enter")
    expect you.tab.is_focused(css("canvas"))
    expect_cursor_with_focus(you)
  }
}
