import test_tabs { becomes_true, css, role }
import ./test_helpers/player { Player, start, start_in }

with test_tabs

test "Undo takes back a whole stroke, and a press that changed nothing isn't a step" {
  you = start()
  you.drag([(0, 2), (0, 1), (0, 0)])
  you.tap(3, 3)
  you.tap(2, 1)
  you.tab.click("Undo")
  expect you.tally() == "oak 1/3 →, ginkgo 3/3 →, pine 1/4 →"
  you.tab.press("ctrl+z")
  expect you.news() == ["7 cells left to shade."] and you.tab.is_disabled("Undo")
  you.tab.press("ctrl+shift+z")
  expect you.sees() == "g.../g.o./g.../..p."
}

test "what was undone stays undone after a reload" {
  you = start()
  you.tap(0, 1)
  you.tab.click("Undo")
  you.tab.reload()
  expect you.news() == ["7 cells left to shade."]
}

test "what was redone stays redone after a reload" {
  you = start()
  you.tap(0, 1)
  you.tab.click("Undo")
  you.tab.click("Redo")
  you.tab.reload()
  expect you.news() == ["6 cells left to shade."]
}

test "opening a dialog in the middle of a tap prunes nothing" {
  you = start()
  you.tap(0, 1)
  you.tab.pointer_down()
  you.tab.press("g")
  expect you.tab.is_visible(role(:dialog))
  you.tab.press("escape")
  you.tab.pointer_up()
  expect you.news() == ["6 cells left to shade."]
}

test "Undo in the middle of a stroke ends it" {
  you = start()
  you.point_at(0, 1)
  you.tab.pointer_down()
  you.tab.press("ctrl+z")
  you.point_at(0, 3)
  you.tab.pointer_up()
  expect you.news() == ["7 cells left to shade."] and you.tab.is_enabled("Redo")
}

test "Clear can be undone, and Space doesn't press the button again" {
  you = start()
  you.solve_first_grove()
  you.tab.click("Clear")
  expect you.news() == ["7 cells left to shade."]
  you.tab.click("Undo")
  you.tab.press("space")
  expect you.tally() == "oak 3/3 →, ginkgo 3/3 →, pine 4/4 →"
}

test "Clear can still be undone after choosing the grove that's already open" {
  you = start()
  you.tap(0, 1)
  you.tab.click("Clear")
  you.go_to("First Light")
  you.tab.press("ctrl+z")
  expect you.news() == ["6 cells left to shade."]
}

// All that can happen without changing the shading or leaving the grove.
type Aside =
  | hint
  | room
  | wind
  | cursor
  | help
  | groves
  | same_grove
  | trunk
  | refused_tap
  | other_window
  | other_tab

fn go_through(you: Player, aside: Aside) {
  match aside {
    :hint => you.tab.press("h")
    :room => you.tab.press("r")
    :wind => you.tab.press("space")
    :cursor => you.tab.press("up")
    :help => for key in ["?", "escape"] { you.tab.press(key) }
    :groves => for key in ["g", "escape"] { you.tab.press(key) }
    :same_grove => you.go_to("First Light")
    :trunk => you.tap(2, 1)
    :refused_tap => you.tap(3, 0)
    :other_window => you.look_away()
    :other_tab => {
      other = start_in("Headwind")
      other.tap(0, 0)
      other.tab.close()
    }
  }
}

test "Undo and Redo last for as long as the player stays in a grove" {
  set_time_limit(120s)
  you = start()
  you.tap(0, 1)
  you.tap(0, 0)
  you.tab.press("ctrl+z")
  for aside in Aside.all {
    go_through(you, aside)
    for (key, cells) in [("ctrl+shift+z", 3), ("ctrl+z", 2), ("ctrl+z", 1), ("ctrl+shift+z", 2)] {
      you.tab.press(key)
      expect (aside, you.tally()) == (aside, "oak 1/3 →, ginkgo {cells}/3 →, pine 1/4 →")
    }
  }
}

test "opening the help in a gust doesn't leave the wind blowing" {
  you = start()
  you.tab.key_down("space")
  you.tab.click("How to play")
  you.tab.key_up("space")
  expect you.tab.is_visible(role(:dialog))
  you.tab.click("Back to the trees")
  expect you.sees() == "..../..o./g.../..p."
}

test "the groves stay open if they're opened while Space is held for the wind" {
  you = start()
  you.tab.key_down("space")
  you.tab.click("Groves")
  you.tab.key_repeat("space")
  you.tab.key_up("space")
  expect you.tab.is_visible(role(:dialog))
}

test "a key that's held as a dialog opens presses nothing, but works when it's pressed again" {
  set_time_limit(120s)
  you = start()
  for (opener, closer) in [("Groves", "Copse 5×5"), ("How to play", "Back to the trees")] {
    for key in ["space", "enter"] {
      you.tab.focus("Hold for wind")
      you.tab.key_down(key)
      you.tab.click(opener)
      you.tab.key_repeat(key)
      you.tab.key_up(key)
      expect you.tab.is_visible(role(:dialog))
      you.tab.press_in(closer, key)
      expect not you.tab.is_visible(role(:dialog))
    }
  }
}

test "a held key's repeats still scroll How to play" {
  you = start()
  you.tab.resize(390, 400)
  you.tab.key_down("space")
  you.tab.click("How to play")
  top = you.tab.bounding_box(css(".help h2")).y
  you.tab.key_repeat("space")
  expect becomes_true(5s, () => you.tab.bounding_box(css(".help h2")).y < top)
}

// The cells that have something dark at their middles, such as a dot or a cross.
fn marked(you: Player) -> Text {
  picture = you.look()
  picture.rows((x, y) => if picture.color(x, y).b < 150 { "#" } else { "." })
}

test "Room dots the cells that a tree can reach in both weathers" {
  you = start_in("Headwind")
  bare = marked(you)
  you.tab.click("Room")
  expect you.news() == [
    "The oak can reach 3 cells without a collision, and needs 3. The wind bars the oak from 4 cells.",
  ]
  expect marked(you) == "###./" + bare[5..]
  you.tab.click("Room")
  expect marked(you) == bare
}

test "Room stays on in the next grove" {
  you = start()
  you.tab.click("Room")
  you.go_to("Headwind")
  expect you.tab.attribute("Room", "aria-pressed") == "true"
  expect you.news() == [
    "The oak can reach 3 cells without a collision, and needs 3. The wind bars the oak from 4 cells.",
  ]
}

test "Room, if it was turned on when every crown was full, shows once one isn't" {
  you = start()
  you.solve_first_grove()
  you.tab.click("Room")
  you.tab.click("Undo")
  expect you.news() == ["The pine can reach 3 cells without a collision, and needs 3."]
}

test "a hint points out a wrong leaf first, and then a cell that's needed" {
  you = start_in("Headwind")
  you.tap(0, 2)
  you.tab.click("Hint")
  expect you.news()[0]
    == "The oak can’t keep the ringed leaf, at row 3, column 1. Tap it to prune it."

  // The ginkgo has room for two cells and the oak for three, so the ginkgo is simpler.
  you.tap(0, 2)
  you.tab.press("h")
  expect you.news() == [
    "The ginkgo needs 2 more cells. It can only use dotted ones, so it can’t do without the ringed one, at row 4, column 4. The wind bars the ginkgo from 3 cells.",
  ]
  ring = you.look().color(3.33, 3.0)
  expect (ring.r, ring.g, ring.b) == (0xff, 0xe2, 0x7a)

  you.tap(3, 3)
  expect you.news() == ["4 cells left to shade."]
}

test "a hint to grow says where its ring is" {
  you = start()
  you.tab.click("Hint")
  expect you.news() == [
    "The pine needs 3 more cells. It can only use dotted ones, so it can’t do without the ringed one, at row 4, column 2.",
  ]
}

test "a hint to prune says where its ring is" {
  you = start()
  you.drag([(2, 1), (3, 1)])
  you.tab.click("Hint")
  expect you.news()
    == ["The oak can’t keep the ringed leaf, at row 2, column 4. Tap it to prune it."]
}

fn ringed_cell(you: Player) -> (Int, Int) {
  picture = you.look()
  for (x, y) in picture.cells() {
    // The ring pulses, and no one pixel is wholly inside it at both ends of the pulse.
    for radius in [0.32, 0.34] {
      seen = picture.color(F64(x) + radius, F64(y))
      if (seen.r, seen.g, seen.b) == (0xff, 0xe2, 0x7a) { return (x, y) }
    }
  }

  panic("no cell is ringed")
}

test "tapping each ringed cell solves a wild grove" {
  set_time_limit(120s)
  you = start_in("Copse 5×5")
  for _ in 0..25 {
    if you.tab.is_disabled("Hint") { break }
    you.tab.click("Hint")
    (x, y) = ringed_cell(you)
    you.tap(x, y)
  }

  expect you.news() == ["Every crown keeps its distance, in calm and in wind."]
}

// The cell that a sentence names, which may be a hint or the cursor's description.
fn named_cell(sentence: Str) -> (Int, Int)? {
  lowered = sentence.lower_ascii()
  (row, rest) = (try lowered.cut_text("row ").1).cut_text(", column ")
  (try (try rest).first_bytes(1).to_int() - 1, try row.to_int() - 1)
}

fn walk_by_ear(you: Player, x: Int, y: Int) {
  you.tab.press("up")
  for _ in 0..2 * you.picture().side {
    (at_x, at_y) = named_cell(you.cursor()) else panic("the cursor is silent")
    if (at_x, at_y) == (x, y) { return }
    if at_x != x {
      you.tab.press(if at_x < x { "right" } else { "left" })
    }

    if at_y != y {
      you.tab.press(if at_y < y { "down" } else { "up" })
    }
  }

  panic("the cursor never came to that cell")
}

test "every kind of hint names the cell that it rings, so a grove can be solved by ear" {
  set_time_limit(120s)
  you = start_in("After You")
  for (x, y) in [(3, 0), (2, 2), (4, 1)] { you.tap(x, y) }
  var heard = ""
  for _ in 0..25 {
    if you.tab.is_disabled("Hint") { break }
    you.tab.press("h")
    sentence = you.news()[0]
    (x, y) = named_cell(sentence) else panic("the hint names no cell")
    expect (x, y) == ringed_cell(you)
    walk_by_ear(you, x, y)
    you.tab.press("enter")
    heard.add(sentence)
  }

  expect you.news() == ["Every crown keeps its distance, in calm and in wind."]
  for kind in ["can’t keep", "dotted ones, so", "a crossed one"] { expect heard.contains(kind) }
}

test "a hint crosses out a cell that a neighbor needs kept clear" {
  you = start_in("After You")
  you.tap(3, 0)
  you.tap(2, 2)
  you.tab.click("Hint")
  expect you.news()[0].contains("a crossed one would crowd out a neighbor")
  expect you.chosen() == ["oak 2/4 ←"]

  picture = you.look()
  (cross, dot) = (picture.color(4.0, 1.0), picture.color(3.0, 1.0))
  expect (cross.r, cross.g, cross.b) == (0x35, 0x52, 0x6b)
  expect dot.g > dot.r > dot.b
}
