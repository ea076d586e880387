// What the news and the picture say of collisions, and of a decoy.
import test_tabs
import ../test_helpers/player { Player, start, start_in }

with test_tabs

test "a corner isn't flagged, and a shared side is, in each weather" {
  you = start()
  you.tap(1, 3)
  expect you.news() == ["6 cells left to shade."]

  you.drag([(1, 3), (0, 3)])
  expect you.news() == [
    "In calm the ginkgo and the pine share a side.",
    "In wind the ginkgo and the pine share a side.",
  ]
  picture = you.look()
  expect picture.flags(0, 2) == ["calm", "wind"] and picture.flags(0, 3) == ["calm", "wind"]
  expect picture.flags(2, 3) == [] and picture.flags(2, 1) == []

  you.tap(0, 3)
  expect you.news() == ["6 cells left to shade."] and you.look().flags(0, 2) == []
}

test "crowns that are apart in calm are warned of in wind alone" {
  you = start_in("Headwind")
  you.tap(1, 1)
  you.tap(3, 1)
  expect you.news() == ["In wind the oak and the ginkgo overlap."]
  you.tap(3, 1)
  expect you.news() == ["In wind the oak and the ginkgo share a side."]
  calm = you.look()
  expect calm.flags(1, 1) == ["wind"] and calm.flags(3, 2) == ["wind"] and calm.flags(0, 1) == []

  you.tab.key_down("space")
  gust = you.look()
  expect gust.crowns() == "..../.oo./..g./...."
  expect gust.flags(2, 1) == ["wind"] and gust.flags(1, 1) == []
}

test "full crowns that collide aren't a win" {
  you = start()
  you.drag([(0, 2), (0, 0)])
  you.drag([(2, 1), (2, 0), (3, 0)])
  you.drag([(2, 3), (3, 3), (3, 1)])
  expect you.news()
    == ["In calm the oak and the pine share a side.", "In wind the oak and the pine share a side."]
}

const decoy_news: List<Text> = [
  "This would stand in calm. Hold the wind to see what goes wrong.",
  "In wind the oak and the ginkgo share a side.",
]

fn with_decoy() -> Player {
  you = start_in("Headwind")
  you.drag([(0, 1), (0, 0), (2, 0)])
  you.drag([(3, 2), (1, 2)])
  you
}

test "a decoy is said to stand in calm, with Room on or off, and a calm collision isn't one" {
  you = with_decoy()
  expect you.news() == decoy_news
  you.tab.click("Room")
  expect you.news() == decoy_news
  you.tab.click("Room")
  you.tab.click("Undo")
  you.drag([(3, 2), (3, 0)])
  expect you.news()
    == ["In calm the oak and the ginkgo share a side.", "In wind the oak and the ginkgo overlap."]
}

test "a hint or a refusal takes the place of the news of a decoy" {
  you = with_decoy()
  you.tab.click("Hint")
  expect you.news() == [
    "The ginkgo can’t keep the ringed leaf, at row 3, column 2. Tap it to prune it.",
    decoy_news[1],
  ]
  you.tap(3, 3)
  expect you.news()
    == ["The ginkgo already has its 3 cells. Tap a leaf to prune it.", decoy_news[1]]
  you.tap(3, 2)
  expect you.news() == decoy_news
}
