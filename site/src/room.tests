// What Room asks of the player.
import random
import test_tabs { css }
import ./rules/trail
import ./test_helpers/player { resume, start, start_in }
import ./test_helpers/sketches

with test_tabs

const request = "Touch an unfinished tree’s trunk to see its room."

test "Room asks for a touch on a trunk, which shows that tree's room and prunes nothing" {
  set_time_limit(120s)
  you = start_in("Headwind")
  you.drag([(0, 1), (0, 0), (1, 0)])
  you.drag([(3, 2), (3, 3), (2, 3)])
  you.tab.click("Room")
  you.tap(3, 2)
  expect you.news() == [request]
  you.tap(0, 1)
  expect you.tally() == "oak 3/4 →, ginkgo 3/3 ←"
  expect you.news() == [
    "The oak can reach 1 cell without a collision, and needs 1. The wind bars the oak from 2 cells.",
  ]

  you.tap(0, 0)
  expect you.tally() == "oak 1/4 →, ginkgo 3/3 ←"
}

test "How to play says to touch the trunk" {
  you = start()
  you.tab.click("How to play")
  expect you.tab.has_text(css(".help"), "touch an unfinished tree’s trunk")
}

test "while every crown is full Room says nothing, and it stays on" {
  set_time_limit(120s)
  you = start_in("Headwind")
  you.drag([(0, 1), (0, 0), (2, 0)])
  you.tab.click("Room")
  you.drag([(3, 2), (3, 0)])
  expect you.news()
    == ["In calm the oak and the ginkgo share a side.", "In wind the oak and the ginkgo overlap."]
  expect you.tab.attribute("Room", "aria-pressed") == "true"
  you.tap(3, 0)
  expect you.news() == [
    "The ginkgo can reach 1 cell without a collision, and needs 1. The wind bars the ginkgo from 1 cell.",
    "In wind the oak and the ginkgo share a side.",
  ]
}

test "whatever Room asks for can be done, shows a tree's room and changes no shading" {
  set_time_limit(120s)
  index = each(1, 4, 9)
  var rng = random.new(index), requests = 0
  for presses in [12, 30, 90, 2000] {
    canopy = sketches.muddled(trail.stops[index].grove, presses, edit rng)
    you = resume(index, sketches.shading(canopy))
    (tally, news_without_room) = (you.tally(), you.news())
    unfinished = canopy.crowns.filter(crown => crown.cells.size < crown.tree.size)
    you.tab.click("Room")
    for crown in canopy.crowns {
      you.tap(crown.tree.trunk.x, crown.tree.trunk.y)
      if unfinished.is_empty() { expect you.news() == news_without_room }
      sentence = you.news()[0]
      if not sentence.starts_with("Touch") { continue }
      requests += 1
      for other in unfinished {
        // A player takes the sentence at its word.
        named = if sentence.contains("trunk") { [other.tree.trunk].list() } else { other.cells }
        for cell in named {
          you.tap(cell.x, cell.y)
          expect you.tally() == tally and you.news()[0].contains(" can reach ")
        }
      }
    }

    you.tab.close()
  }

  expect requests > 0
}

test "Room chooses an unfinished tree, a hint takes its place, and neither choice leaves the grove" {
  you = start()
  you.drag([(2, 1), (2, 0), (3, 0)])
  you.tab.click("Room")
  expect you.chosen() == ["ginkgo 1/3 →"]
  expect you.news() == ["The ginkgo can reach 4 cells without a collision, and needs 2."]
  you.tab.click("Hint")
  expect you.chosen() == ["pine 1/4 →"]
  expect you.news() == [
    "The pine needs 3 more cells. It can only use dotted ones, so it can’t do without the ringed one, at row 4, column 2.",
  ]
  you.go_to("Headwind")
  expect you.chosen().is_empty()
  expect you.news() == [
    "The oak can reach 3 cells without a collision, and needs 3. The wind bars the oak from 4 cells.",
  ]
}
