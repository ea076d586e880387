// Room: its dots and wind marks, what it says, and what it asks of the player.
import random
import test_tabs { css }
import ../rules/trail
import ../test_helpers/player { Player, resume, start, start_in }
import ../test_helpers/sketches

with test_tabs

// The cells that have something dark at their middles, such as a dot or a cross.
fn marked(you: Player) -> Text {
  picture = you.look()
  picture.rows((x, y) => if picture.color(x, y).b < 150 { "#" } else { "." })
}

test "Room dots the cells that a tree can reach in both weathers" {
  you = start_in("Headwind")
  bare = marked(you)
  you.tab.click("Room")
  expect you.news() == [
    "The oak can reach 3 cells without a collision, and needs 3. The wind bars the oak from 4 cells.",
  ]
  expect marked(you) == "###./" + bare[5..]
  you.tab.click("Room")
  expect marked(you) == bare
}

test "Room marks the cells that the wind bars, and not those that they cut off" {
  set_time_limit(120s)
  you = start_in("Headwind")
  you.tab.click("Room")
  expect you.wind_marks() == [(1, 1), (0, 2), (1, 2), (1, 3)]
  expect you.tab.is_disabled("Undo") and you.sees() == "..../o.../...g/...."
  you.tab.click("Room")
  expect you.wind_marks() == []
}

test "the marks follow the shading and the chosen tree" {
  set_time_limit(120s)
  you = start_in("Headwind")
  you.tab.click("Room")
  you.drag([(0, 1), (0, 0), (1, 0)])
  expect you.wind_marks() == [(1, 1), (0, 2)]
  you.tap(3, 2)
  expect you.wind_marks() == [(3, 0), (2, 1), (3, 1), (2, 2)]
  you.tab.click("Undo")
  expect you.tally() == "oak 1/4 →, ginkgo 1/3 ←" and you.wind_marks() == [(2, 1), (3, 1), (2, 2)]
}

test "with no barred cell Room says nothing of the wind, and with one it counts one" {
  set_time_limit(120s)
  you = start()
  you.tab.click("Room")
  expect you.news() == ["The oak can reach 6 cells without a collision, and needs 2."]
  expect you.wind_marks() == []

  you.go_to("After You")
  you.tap(1, 4)
  expect you.news() == [
    "The maple can reach 4 cells without a collision, and needs 2. The wind bars the maple from 1 cell.",
  ]
  expect you.wind_marks() == [(0, 3)]
}

test "a barred cell can be shaded, and a tree that has no dots still gets its marks" {
  set_time_limit(120s)
  you = start_in("Headwind")
  you.tab.click("Room")
  you.drag([(0, 1), (1, 1), (1, 3)])
  expect you.tally() == "oak 4/4 →, ginkgo 1/3 ←" and you.wind_marks() == []
  expect you.news()[1..] == ["In wind the oak and the ginkgo overlap."]
  you.tap(3, 2)
  expect you.news()[0]
    == "The ginkgo can reach 0 cells without a collision, and needs 2. The wind bars the ginkgo from 3 cells."
  expect you.wind_marks() == [(3, 0), (3, 1), (3, 3)]
}

test "a hint to prune hides Room's marks, and a refusal doesn't" {
  set_time_limit(120s)
  you = start_in("Headwind")
  you.tab.click("Room")
  you.tap(0, 2)
  marks = you.wind_marks()
  expect marks == [(1, 1), (1, 2), (1, 3)]
  you.tab.click("Hint")
  expect you.news()[0].contains("can’t keep") and you.wind_marks() == []
  you.tap(3, 0)
  expect you.news()[0].starts_with("A crown is all in one piece.") and you.wind_marks() == marks
}

test "with Room on, the cursor says what a dot or a wind mark means" {
  set_time_limit(120s)
  you = start_in("Headwind")
  you.tab.click("Room")
  expect you.news() == [
    "The oak can reach 3 cells without a collision, and needs 3. The wind bars the oak from 4 cells.",
  ]
  expect you.cursor_after("up") == "Row 2, column 1: oak trunk, size 4, sways right."
  expect you.cursor_after("up") == "Row 1, column 1: sky. The oak can reach it."
  expect you.cursor_after("down down down") == "Row 4, column 1: sky."
  expect you.cursor_after("up up right right") == "Row 2, column 3: sky."
  expect you.cursor_after("left") == "Row 2, column 2: sky. In wind the oak would hit the ginkgo."
  expect you.cursor_after("r") == "Row 2, column 2: sky."
}

test "Room stays on in the next grove" {
  you = start()
  you.tab.click("Room")
  you.go_to("Headwind")
  expect you.tab.attribute("Room", "aria-pressed") == "true"
  expect you.news() == [
    "The oak can reach 3 cells without a collision, and needs 3. The wind bars the oak from 4 cells.",
  ]
}

test "Room, if it was turned on when every crown was full, shows once one isn't" {
  you = start()
  you.solve_first_grove()
  you.tab.click("Room")
  you.tab.click("Undo")
  expect you.news() == ["The pine can reach 3 cells without a collision, and needs 3."]
}

test "Room chooses an unfinished tree, a hint takes its place, and neither choice leaves the grove" {
  you = start()
  you.drag([(2, 1), (2, 0), (3, 0)])
  you.tab.click("Room")
  expect you.chosen() == ["ginkgo 1/3 →"]
  expect you.news() == ["The ginkgo can reach 4 cells without a collision, and needs 2."]
  you.tab.click("Hint")
  expect you.chosen() == ["pine 1/4 →"]
  expect you.news() == [
    "The pine needs 3 more cells. It can only use dotted ones, so it can’t do without the ringed one, at row 4, column 2.",
  ]
  you.go_to("Headwind")
  expect you.chosen().is_empty()
  expect you.news() == [
    "The oak can reach 3 cells without a collision, and needs 3. The wind bars the oak from 4 cells.",
  ]
}

test "while every crown is full Room says nothing, and it stays on" {
  set_time_limit(120s)
  you = start_in("Headwind")
  you.drag([(0, 1), (0, 0), (2, 0)])
  you.tab.click("Room")
  you.drag([(3, 2), (3, 0)])
  expect you.news()
    == ["In calm the oak and the ginkgo share a side.", "In wind the oak and the ginkgo overlap."]
  expect you.tab.attribute("Room", "aria-pressed") == "true"
  you.tap(3, 0)
  expect you.news() == [
    "The ginkgo can reach 1 cell without a collision, and needs 1. The wind bars the ginkgo from 1 cell.",
    "In wind the oak and the ginkgo share a side.",
  ]
}

const request = "Touch an unfinished tree’s trunk to see its room."

test "Room asks for a touch on a trunk, which shows that tree's room and prunes nothing" {
  set_time_limit(120s)
  you = start_in("Headwind")
  you.drag([(0, 1), (0, 0), (1, 0)])
  you.drag([(3, 2), (3, 3), (2, 3)])
  you.tab.click("Room")
  you.tap(3, 2)
  expect you.news() == [request]
  you.tap(0, 1)
  expect you.tally() == "oak 3/4 →, ginkgo 3/3 ←"
  expect you.news() == [
    "The oak can reach 1 cell without a collision, and needs 1. The wind bars the oak from 2 cells.",
  ]

  you.tap(0, 0)
  expect you.tally() == "oak 1/4 →, ginkgo 3/3 ←"
}

test "whatever Room asks for can be done, shows a tree's room and changes no shading" {
  set_time_limit(120s)
  index = each(1, 4, 9)
  var rng = random.new(index), requests = 0
  for presses in [12, 30, 90, 2000] {
    canopy = sketches.muddled(trail.stops[index].grove, presses, edit rng)
    you = resume(index, sketches.shading(canopy))
    (tally, news_without_room) = (you.tally(), you.news())
    unfinished = canopy.crowns.filter(crown => crown.cells.size < crown.tree.size)
    you.tab.click("Room")
    for crown in canopy.crowns {
      you.tap(crown.tree.trunk.x, crown.tree.trunk.y)
      if unfinished.is_empty() { expect you.news() == news_without_room }
      sentence = you.news()[0]
      if not sentence.starts_with("Touch") { continue }
      requests += 1
      for other in unfinished {
        // A player takes the sentence at its word.
        named = if sentence.contains("trunk") { [other.tree.trunk].list() } else { other.cells }
        for cell in named {
          you.tap(cell.x, cell.y)
          expect you.tally() == tally and you.news()[0].contains(" can reach ")
        }
      }
    }

    you.tab.close()
  }

  expect requests > 0
}

test "How to play says to touch the trunk" {
  you = start()
  you.tab.click("How to play")
  expect you.tab.has_text(css(".help"), "touch an unfinished tree’s trunk")
}

test "How to play shows the wind mark, and explains it" {
  you = start()
  you.tab.click("How to play")
  expect you.tab.has_text(css(".help p:has(.wind-mark svg)"), "is on a cell that the wind bars")
}
