// The cells that the wind bars, as the page shows them.
import test_tabs { css }
import ./test_helpers/player { Player, resume, start, start_in }

with test_tabs

test "Room marks the cells that the wind bars, and not those that they cut off" {
  set_time_limit(120s)
  you = start_in("Headwind")
  you.tab.click("Room")
  expect you.wind_marks() == [(1, 1), (0, 2), (1, 2), (1, 3)]
  expect you.tab.is_disabled("Undo") and you.sees() == "..../o.../...g/...."
  you.tab.click("Room")
  expect you.wind_marks() == []
}

test "the marks follow the shading and the chosen tree" {
  set_time_limit(120s)
  you = start_in("Headwind")
  you.tab.click("Room")
  you.drag([(0, 1), (0, 0), (1, 0)])
  expect you.wind_marks() == [(1, 1), (0, 2)]
  you.tap(3, 2)
  expect you.wind_marks() == [(3, 0), (2, 1), (3, 1), (2, 2)]
  you.tab.click("Undo")
  expect you.tally() == "oak 1/4 →, ginkgo 1/3 ←" and you.wind_marks() == [(2, 1), (3, 1), (2, 2)]
}

test "a hint to grow marks its tree's barred cells, until it's followed" {
  set_time_limit(120s)
  you = start_in("Headwind")
  you.tab.click("Hint")
  expect you.news() == [
    "The ginkgo needs 2 more cells. It can only use dotted ones, so it can’t do without the ringed one, at row 4, column 4. The wind bars the ginkgo from 3 cells.",
  ]
  expect you.wind_marks() == [(2, 1), (3, 1), (2, 2)]
  you.tap(3, 3)
  expect you.wind_marks() == []
}

test "with no barred cell Room says nothing of the wind, and with one it counts one" {
  set_time_limit(120s)
  you = start()
  you.tab.click("Room")
  expect you.news() == ["The oak can reach 6 cells without a collision, and needs 2."]
  expect you.wind_marks() == []

  you.go_to("After You")
  you.tap(1, 4)
  expect you.news() == [
    "The maple can reach 4 cells without a collision, and needs 2. The wind bars the maple from 1 cell.",
  ]
  expect you.wind_marks() == [(0, 3)]
}

test "a barred cell can be shaded, and a tree that has no dots still gets its marks" {
  set_time_limit(120s)
  you = start_in("Headwind")
  you.tab.click("Room")
  you.drag([(0, 1), (1, 1), (1, 3)])
  expect you.tally() == "oak 4/4 →, ginkgo 1/3 ←" and you.wind_marks() == []
  expect you.news()[1..] == ["In wind the oak and the ginkgo overlap."]
  you.tap(3, 2)
  expect you.news()[0]
    == "The ginkgo can reach 0 cells without a collision, and needs 2. The wind bars the ginkgo from 3 cells."
  expect you.wind_marks() == [(3, 0), (3, 1), (3, 3)]
}

test "a hint to prune hides Room's marks, and a refusal doesn't" {
  set_time_limit(120s)
  you = start_in("Headwind")
  you.tab.click("Room")
  you.tap(0, 2)
  marks = you.wind_marks()
  expect marks == [(1, 1), (1, 2), (1, 3)]
  you.tab.click("Hint")
  expect you.news()[0].contains("can’t keep") and you.wind_marks() == []
  you.tap(3, 0)
  expect you.news()[0].starts_with("A crown is all in one piece.") and you.wind_marks() == marks
}

// What the cursor says after these keys.
fn heard(you: Player, keys: Str) -> Text {
  for key in keys.words() { you.tab.press(key) }

  you.cursor()
}

test "with Room on, the cursor says what a dot or a wind mark means" {
  set_time_limit(120s)
  you = start_in("Headwind")
  you.tab.click("Room")
  expect you.news() == [
    "The oak can reach 3 cells without a collision, and needs 3. The wind bars the oak from 4 cells.",
  ]
  expect heard(you, "up") == "Row 2, column 1: oak trunk, size 4, sways right."
  expect heard(you, "up") == "Row 1, column 1: sky. The oak can reach it."
  expect heard(you, "down down down") == "Row 4, column 1: sky."
  expect heard(you, "up up right right") == "Row 2, column 3: sky."
  expect heard(you, "left") == "Row 2, column 2: sky. In wind the oak would hit the ginkgo."
  expect heard(you, "r") == "Row 2, column 2: sky."
}

test "with a hint to grow, the cursor speaks of that tree, and adds nothing on a cross" {
  set_time_limit(120s)
  you = resume(4, "...aa/...../..b../....c/.d...")
  expect heard(you, "h up") == "Row 1, column 5: oak trunk, size 4, sways left."
  expect you.news()[0].contains("a crossed one")
  expect heard(you, "down") == "Row 2, column 5: sky."
  expect heard(you, "left") == "Row 2, column 4: sky. The oak can reach it."

  you.go_to("Headwind")
  expect heard(you, "h down up") == "Row 2, column 4: sky. In wind the ginkgo would hit the oak."
}

test "How to play shows the wind mark, and explains it" {
  you = start()
  you.tab.click("How to play")
  expect you.tab.has_text(css(".help p:has(.wind-mark svg)"), "is on a cell that the wind bars")
}
