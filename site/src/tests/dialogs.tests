// Opening a dialog while a key is held.
import test_tabs { becomes_true, css, role }
import ../test_helpers/player { start }

with test_tabs

test "opening the help in a gust doesn't leave the wind blowing" {
  you = start()
  you.tab.key_down("space")
  you.tab.click("How to play")
  you.tab.key_up("space")
  expect you.tab.is_visible(role(:dialog))
  you.tab.click("Back to the trees")
  expect you.sees() == "..../..o./g.../..p."
}

test "the groves stay open if they're opened while Space is held for the wind" {
  you = start()
  you.tab.key_down("space")
  you.tab.click("Groves")
  you.tab.key_repeat("space")
  you.tab.key_up("space")
  expect you.tab.is_visible(role(:dialog))
}

test "a key that's held as a dialog opens presses nothing, but works when it's pressed again" {
  set_time_limit(120s)
  you = start()
  for (opener, closer) in [("Groves", "Copse 5×5"), ("How to play", "Back to the trees")] {
    for key in ["space", "enter"] {
      you.tab.focus("Hold for wind")
      you.tab.key_down(key)
      you.tab.click(opener)
      you.tab.key_repeat(key)
      you.tab.key_up(key)
      expect you.tab.is_visible(role(:dialog))
      you.tab.press_in(closer, key)
      expect not you.tab.is_visible(role(:dialog))
    }
  }
}

test "a held key's repeats still scroll How to play" {
  you = start()
  you.tab.resize(390, 400)
  you.tab.key_down("space")
  you.tab.click("How to play")
  top = you.tab.bounding_box(css(".help h2")).y
  you.tab.key_repeat("space")
  expect becomes_true(5s, () => you.tab.bounding_box(css(".help h2")).y < top)
}
