// Dragging a leaf of a full crown to another cell.
import test_tabs { css }
import ../test_helpers/pictures { Picture }
import ../test_helpers/player { Player, start, start_in }

with test_tabs

const top_oak = "ooo./o.../...g/...."
const refused = "The oak’s leaf can’t go there."
const two_left = "2 cells left to shade."

fn with_top_oak() -> Player {
  you = start_in("Headwind")
  you.drag([(0, 1), (0, 0), (2, 0)])
  you
}

// The last step is the one that grew the top oak, so nothing since has been a step.
fn expect_one_undo_to_bare_oak(you: Player) {
  you.tab.click("Undo")
  expect you.tally() == "oak 1/4 →, ginkgo 1/3 ←" and you.tab.is_disabled("Undo")
}

test "a move can solve the grove, and one Undo takes it back but leaves the tick" {
  you = with_top_oak()
  you.drag([(3, 2), (2, 2)])
  you.drag([(3, 2), (3, 3)])
  expect you.news()[0] == "This would stand in calm. Hold the wind to see what goes wrong."
  you.drag([(2, 2), (2, 3)])
  expect you.news() == ["Every crown keeps its distance, in calm and in wind."]
  expect you.sees() == "ooo./o.../...g/..gg"

  you.tab.click("Undo")
  expect you.sees() == "ooo./o.../..gg/...g"
  you.tab.click("Groves")
  expect you.tab.texts(css(".stop.solved")) == ["2. Headwind"]
}

test "nothing changes until the leaf is let go, and Redo and a reload both keep the move" {
  set_time_limit(120s)
  you = with_top_oak()
  before = you.saved_text()
  you.hold([(2, 0), (2, 1), (1, 1), (1, 2), (0, 2)])
  expect you.tally() == "oak 4/4 →, ginkgo 1/3 ←" and you.news() == [two_left]
  expect you.saved_text() == before
  you.tab.pointer_up()
  expect_oak_moved_down(you)

  you.tab.click("Undo")
  expect you.sees() == top_oak and you.saved_text() == before
  you.tab.click("Redo")
  expect_oak_moved_down(you)
  you.tab.reload()
  expect_oak_moved_down(you)
}

fn expect_oak_moved_down(you: Player) {
  expect you.sees() == "oo../o.../o..g/...."
  expect you.news() == ["In wind the oak and the ginkgo share a side."]
}

test "a leaf can't go on a crown, away from its own, or outside the frame" {
  set_time_limit(120s)
  you = with_top_oak()
  for to in [(3, 2), (0, 0), (2, 3), (2, -1), (1, -1), (3, 0), (-2, 1)] {
    you.drag([(2, 0), to])
    expect you.sees() == top_oak and you.news() == [refused]
  }

  expect_one_undo_to_bare_oak(you)
}

test "a leaf that others hang from can only go where it joins them up again" {
  you = with_top_oak()
  you.drag([(0, 0), (0, 2)])
  expect you.sees() == top_oak and you.news() == [refused]
  you.drag([(0, 0), (1, 1)])
  expect you.sees() == ".oo./oo../...g/...." and not you.news().has(refused)
  you.tab.reload()
  expect you.sees() == ".oo./oo../...g/...."
}

test "a refused move names its tree, takes the place of a decoy's news, and leaves Redo" {
  you = with_top_oak()
  you.drag([(3, 2), (1, 2)])
  you.tab.click("Clear")
  you.tab.click("Undo")
  you.drag([(1, 2), (0, 3)])
  expect you.news()
    == ["The ginkgo’s leaf can’t go there.", "In wind the oak and the ginkgo share a side."]
  expect you.tab.is_enabled("Redo")
}

test "a leaf that's brought back, or let go in a gust, stays without a refusal, and a tap prunes" {
  you = with_top_oak()
  you.drag([(2, 0), (1, 1), (2, 0)])
  expect you.sees() == top_oak and you.news() == [two_left]

  you.hold([(2, 0), (1, 1)])
  you.tab.key_down("space")
  you.tab.pointer_up()
  you.tab.key_up("space")
  expect you.sees() == top_oak and you.news() == [two_left]

  you.tap(2, 0)
  expect you.tally() == "oak 3/4 →, ginkgo 1/3 ←"
}

test "a drag from an unfinished crown only grows it, and one from a trunk moves nothing" {
  you = start_in("Headwind")
  you.drag([(0, 1), (0, 0)])
  you.drag([(0, 0), (2, 0), (2, 1), (1, 1)])
  expect you.sees() == top_oak and you.news() == [two_left]
  you.drag([(0, 1), (0, 2)])
  expect you.sees() == top_oak and you.news() == [two_left]
}

test "Shift with an arrow moves a leaf one cell, and the cursor goes on even if it can't" {
  you = start_in("Headwind")
  you.drag([(0, 1), (0, 3)])
  you.drag([(0, 2), (1, 2)])
  expect you.news() == ["In wind the oak and the ginkgo overlap."]
  for key in "down down right shift+down".words() { you.tab.press(key) }

  moved = "..../o.../o..g/oo.."
  warning = "In wind the oak and the ginkgo share a side."
  expect you.sees() == moved and you.news() == [warning]
  expect you.cursor() == "Row 4, column 2: oak leaves."

  // At the frame's edge the cursor stays, so there's no drag.
  you.tab.press("shift+down")
  expect you.news() == [warning]
  you.tab.press("shift+right")
  expect you.sees() == moved and you.news() == [refused, warning]
  expect you.cursor() == "Row 4, column 3: sky."
}

test "a finger can move a leaf into a collision" {
  you = start()
  you.drag([(0, 2), (0, 0)])
  you.drag([(2, 1), (2, 0), (3, 0)])
  you.touch(3, 0)
  you.slide(2, 0)
  you.slide(1, 0)
  you.tab.finger_up()
  expect you.sees() == "goo./g.o./g.../..p."
  expect you.news() == [
    "In calm the oak and the ginkgo share a side.",
    "In wind the oak and the ginkgo share a side.",
  ]
}

type Interruption = gust | button_gust | dialog | other_window | canceled_touch

test "an interrupted move changes nothing and isn't refused, and the next one works" {
  set_time_limit(120s)
  you = with_top_oak()
  interruption = each(Interruption.all)

  // The leaf could go to the first of these, and not to the second.
  for (x, y) in [(1, 1), (2, 3)] {
    you.touch(2, 0)
    you.slide(x, y)
    match interruption {
      :gust => you.tab.press("space")
      :button_gust => you.tab.click("Hold for wind")
      :dialog => for key in ["g", "escape"] { you.tab.press(key) }
      :other_window => you.look_away()
      :canceled_touch => you.tab.cancel_touch()
    }

    expect carry_seen(you) == ([], [])
    if interruption != :canceled_touch { you.tab.finger_up() }
    expect you.sees() == top_oak and you.news() == [two_left]
  }

  you.drag([(2, 0), (1, 1)])
  expect you.sees() == "oo../oo../...g/...."
  you.tab.click("Undo")
  expect_one_undo_to_bare_oak(you)
}

test "a leaf isn't put down once Undo or another tab has changed the shading under it" {
  you = with_top_oak()
  you.tap(3, 3)
  you.hold([(2, 0), (1, 1)])
  if each(true, false) { you.tab.press("ctrl+z") } else { start().tap(3, 3) }
  you.tab.pointer_up()
  expect you.sees() == top_oak and you.news() == [two_left]
}

// The cells that have a carried leaf's ring, and those that have its square, up to one cell outside
// the frame's top. Each is a white line with a dark edge.
fn carry_seen(you: Player) -> (List<(Int, Int)>, List<(Int, Int)>) {
  picture = you.look()
  cells = List.filled_by(20, i => (i % 4, i / 4 - 1))
  (
    cells.filter(((x, y)) => is_traced(picture, F64(x) - 0.36, F64(y))),
    cells.filter(((x, y)) => is_traced(picture, F64(x) - 0.465, F64(y) + 0.25)),
  )
}

fn is_traced(picture: Picture, x: F64, y: F64) -> Bool {
  picture.color(x, y).r == 255 and picture.color(x - 0.031, y).r < 100
}

test "the picture rings the leaf that's carried, and shows it on the cell that it's over" {
  set_time_limit(120s)
  you = with_top_oak()
  you.hold([(2, 0)])
  expect carry_seen(you) == ([], [])
  for (x, y) in [(2, 1), (2, 0), (1, -1), (3, 2), (0, 2)] {
    you.point_at(x, y)
    expect carry_seen(you) == ([(2, 0)], [(x, y)])
  }

  // It has the oak's own green, and the cells that it passed over are still sky.
  picture = you.picture()
  leaf = picture.color(0.0, 2.0)
  expect leaf.g > leaf.r and leaf.r > leaf.b
  expect picture.foliage_at(1.0, 0.0) == "o" and picture.foliage_at(2.0, 1.0) == "."
  you.tab.pointer_up()
  expect carry_seen(you) == ([], [])
}
