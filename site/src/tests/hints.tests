// Hints: what they say, what they draw, and that following them solves a grove.
import test_tabs
import ../test_helpers/player { Player, resume, start, start_in }

with test_tabs

test "a hint points out a wrong leaf first, and then a cell that's needed" {
  you = start_in("Headwind")
  you.tap(0, 2)
  you.tab.click("Hint")
  expect you.news()[0]
    == "The oak can’t keep the ringed leaf, at row 3, column 1. Tap it to prune it."

  // The ginkgo has room for two cells and the oak for three, so the ginkgo is simpler.
  you.tap(0, 2)
  you.tab.press("h")
  expect you.news() == [
    "The ginkgo needs 2 more cells. It can only use dotted ones, so it can’t do without the ringed one, at row 4, column 4. The wind bars the ginkgo from 3 cells.",
  ]
  ring = you.look().color(3.33, 3.0)
  expect (ring.r, ring.g, ring.b) == (0xff, 0xe2, 0x7a)

  you.tap(3, 3)
  expect you.news() == ["4 cells left to shade."]
}

test "a hint to grow says where its ring is" {
  you = start()
  you.tab.click("Hint")
  expect you.news() == [
    "The pine needs 3 more cells. It can only use dotted ones, so it can’t do without the ringed one, at row 4, column 2.",
  ]
}

test "a hint to prune says where its ring is" {
  you = start()
  you.drag([(2, 1), (3, 1)])
  you.tab.click("Hint")
  expect you.news()
    == ["The oak can’t keep the ringed leaf, at row 2, column 4. Tap it to prune it."]
}

test "a hint crosses out a cell that a neighbor needs kept clear" {
  you = start_in("After You")
  you.tap(3, 0)
  you.tap(2, 2)
  you.tab.click("Hint")
  expect you.news()[0].contains("a crossed one would crowd out a neighbor")
  expect you.chosen() == ["oak 2/4 ←"]

  picture = you.look()
  (cross, dot) = (picture.color(4.0, 1.0), picture.color(3.0, 1.0))
  expect (cross.r, cross.g, cross.b) == (0x35, 0x52, 0x6b)
  expect dot.g > dot.r > dot.b
}

test "a hint to grow marks its tree's barred cells, until it's followed" {
  set_time_limit(120s)
  you = start_in("Headwind")
  you.tab.click("Hint")
  expect you.news() == [
    "The ginkgo needs 2 more cells. It can only use dotted ones, so it can’t do without the ringed one, at row 4, column 4. The wind bars the ginkgo from 3 cells.",
  ]
  expect you.wind_marks() == [(2, 1), (3, 1), (2, 2)]
  you.tap(3, 3)
  expect you.wind_marks() == []
}

test "with a hint to grow, the cursor speaks of that tree, and adds nothing on a cross" {
  set_time_limit(120s)
  you = resume(4, "...aa/...../..b../....c/.d...")
  expect you.cursor_after("h up") == "Row 1, column 5: oak trunk, size 4, sways left."
  expect you.news()[0].contains("a crossed one")
  expect you.cursor_after("down") == "Row 2, column 5: sky."
  expect you.cursor_after("left") == "Row 2, column 4: sky. The oak can reach it."

  you.go_to("Headwind")
  expect you.cursor_after("h down up")
    == "Row 2, column 4: sky. In wind the ginkgo would hit the oak."
}

fn ringed_cell(you: Player) -> (Int, Int) {
  picture = you.look()
  for (x, y) in picture.cells() {
    // The ring pulses, and no one pixel is wholly inside it at both ends of the pulse.
    for radius in [0.32, 0.34] {
      seen = picture.color(F64(x) + radius, F64(y))
      if (seen.r, seen.g, seen.b) == (0xff, 0xe2, 0x7a) { return (x, y) }
    }
  }

  panic("no cell is ringed")
}

test "tapping each ringed cell solves a wild grove" {
  set_time_limit(120s)
  you = start_in("Copse 5×5")
  for _ in 0..25 {
    if you.tab.is_disabled("Hint") { break }
    you.tab.click("Hint")
    (x, y) = ringed_cell(you)
    you.tap(x, y)
  }

  expect you.news() == ["Every crown keeps its distance, in calm and in wind."]
}

// The cell that a sentence names, which may be a hint or the cursor's description.
fn named_cell(sentence: Str) -> (Int, Int)? {
  lowered = sentence.lower_ascii()
  (row, rest) = (try lowered.cut_text("row ").1).cut_text(", column ")
  (try (try rest).first_bytes(1).to_int() - 1, try row.to_int() - 1)
}

fn walk_by_ear(you: Player, x: Int, y: Int) {
  you.tab.press("up")
  for _ in 0..2 * you.picture().side {
    (at_x, at_y) = named_cell(you.cursor()) else panic("the cursor is silent")
    if (at_x, at_y) == (x, y) { return }
    if at_x != x {
      you.tab.press(if at_x < x { "right" } else { "left" })
    }

    if at_y != y {
      you.tab.press(if at_y < y { "down" } else { "up" })
    }
  }

  panic("the cursor never came to that cell")
}

test "every kind of hint names the cell that it rings, so a grove can be solved by ear" {
  set_time_limit(120s)
  you = start_in("After You")
  for (x, y) in [(3, 0), (2, 2), (4, 1)] { you.tap(x, y) }
  var heard = ""
  for _ in 0..25 {
    if you.tab.is_disabled("Hint") { break }
    you.tab.press("h")
    sentence = you.news()[0]
    (x, y) = named_cell(sentence) else panic("the hint names no cell")
    expect (x, y) == ringed_cell(you)
    walk_by_ear(you, x, y)
    you.tab.press("enter")
    heard.add(sentence)
  }

  expect you.news() == ["Every crown keeps its distance, in calm and in wind."]
  for kind in ["can’t keep", "dotted ones, so", "a crossed one"] { expect heard.contains(kind) }
}
