// The page in windows of every size, on phones too. Zooming in makes a window with fewer pixels.
import test_tabs { BoundingBox, css }
import ../rules/reasoning
import ../test_helpers/player { Player, resume, start, start_in, start_on_touch_screen }

with test_tabs

fn frame_of(you: Player) -> BoundingBox {
  picture = you.picture()
  (left, top) = picture.pixel(-0.5, -0.5)
  across = picture.box.width - 2.0 * left
  BoundingBox { x: picture.box.x + left, y: picture.box.y + top, width: across, height: across }
}

fn cell_width(you: Player) -> F64 {
  picture = you.picture()
  picture.pixel(1.0, 0.0).0 - picture.pixel(0.0, 0.0).0
}

fn is_inside(box: BoundingBox, window: (Int, Int)) -> Bool {
  // Scrolling goes by whole pixels.
  box.x >= 0.0
    and box.y > -1.0
    and box.x + box.width <= F64(window.0)
    and box.y + box.height < F64(window.1) + 1.0
}

// The news, the tally and the buttons, from the top down.
fn panel_order(you: Player) -> Text {
  parts: List<Text> = ["news", "tally", "controls"]
  parts.sorted_by(part => you.tab.bounding_box(css(".{part}")).y.to_int_clamped()).join(" ")
}

test "each layout gives the picture its size, and the tally its place" {
  set_time_limit(120s)
  you = start_on_touch_screen(1280, 800)
  for (window, (width, height), order) in [
    ((1280, 800), (906.0, 800.0), some("tally news controls")),
    ((1024, 600), (657.0, 600.0), some("news tally controls")),
    ((844, 390), (483.0, 390.0), none),
    ((568, 320), (291.0, 320.0), none),
    ((390, 664), (390.0, 317.0), some("news controls tally")),
    ((768, 1024), (768.0, 658.0), some("news controls tally")),
    ((427, 267), (363.0, 267.0), some("news controls tally")),
  ] {
    you.tab.resize(window.0, window.1)
    picture = you.tab.bounding_box(css("canvas"))
    error = max((picture.width - width).abs(), (picture.height - height).abs())
    expect (window, error <= 1.0) == (window, true)

    // On a phone held sideways, the buttons stay in view over whatever scrolls past.
    if order is some(expected) { expect (window, panel_order(you)) == (window, expected) }
  }
}

test "on a phone, the picture, the news and the wind's button all fit on the screen" {
  tab = start().tab
  (width, height) = each((360, 700), (800, 380))
  tab.resize(width, height)
  expect not tab.overflows_horizontally(css("html"))
  for target in [css("canvas"), css(".news"), css("button.wind")] {
    box = tab.bounding_box(target)
    expect box.width > 300.0 and box.y + box.height <= F64(height)
  }
}

test "on a phone, Plant another fits on the screen, well away from Undo and Hint" {
  set_time_limit(120s)
  tab = start_in("Wildwood 8×8").tab
  for (width, height) in [(360, 700), (800, 380)] {
    tab.resize(width, height)
    expect not tab.overflows_horizontally(css("html"))
    plant = tab.bounding_box("Plant another")
    expect plant.y >= 0.0 and plant.height >= 44.0
    for tool in ["Undo", "Hint"] {
      box = tab.bounding_box(tool)
      expect plant.y + plant.height + 100.0 < box.y and box.y + box.height <= F64(height)
    }
  }
}

test "on a phone, the trail's longest hint shows to its end, with the buttons under it" {
  set_time_limit(120s)
  you = resume(15, ".....aa./.......c/d.....cc/d.bb.ccc/d.....cc/....ee.c/g..f..../gg....hh")
  you.tab.click("Hint")
  expect you.news()[0].contains("a crossed one")
  expect you.news()[0].ends_with("The wind bars the ginkgo from 6 cells.")
  for (width, height) in [(360, 700), (320, 700), (800, 380)] {
    you.tab.resize(width, height)
    (news, hint) = (you.tab.bounding_box(css(".news")), you.tab.bounding_box(css(".hint")))
    tools = you.tab.bounding_box(css(".controls"))
    expect hint.y + hint.height <= min(news.y + news.height, tools.y)
    expect tools.y + tools.height <= F64(height)
  }
}

fn bring_frame_into_view(you: Player, window: (Int, Int)) {
  you.tab.hover(css("canvas"))
  frame = frame_of(you)
  you.tab.scroll_by(css("canvas"), 0.0, frame.y + (frame.height - F64(window.1)) / 2.0)
  expect (window, is_inside(frame_of(you), window)) == (window, true)

  // Pointing at a cell fails if anything is over it.
  last = you.picture().side - 1
  for (x, y) in [(0, 0), (last, 0), (0, last), (last, last)] { you.point_at(x, y) }
}

test "zoomed in, First Light's cells stay large, and it can be solved and left" {
  set_time_limit(120s)
  (width, height, least) =
    each((853, 533, 80.0), (640, 400, 60.0), (427, 267, 40.0), (320, 200, 30.0))
  you = start()
  you.tab.resize(width, height)
  expect cell_width(you) >= least and not you.tab.overflows_horizontally(css("html"))
  bring_frame_into_view(you, (width, height))
  you.drag([(0, 2), (0, 0)])
  you.drag([(2, 1), (2, 0), (3, 0)])
  you.drag([(2, 3), (3, 3), (3, 2)])
  you.tap(1, 3)
  expect not you.tab.overflows_horizontally(css("html"))
  you.tab.click("Next grove")
  expect you.tab.texts(css("h2")) == ["Headwind"]
}

test "in a window of 1280 by 800, a cell is 120 screen pixels wide at every zoom from 100% to 400%" {
  set_time_limit(120s)
  you = start()
  for percent in 100..=400 by 5 {
    you.tab.resize(1280 * 100 / percent, 800 * 100 / percent)
    expect (percent, cell_width(you) * F64(percent) / 100.0 >= 120.0) == (percent, true)
    expect not you.tab.overflows_horizontally(css("html"))
  }
}

// The smallest, some phones, the corners of each layout, and a few of exactly 11:10.
const windows: List<(Int, Int)> = [
  (320, 200), (320, 320), (320, 568), (390, 664), (427, 267), (480, 320), (550, 500), (567, 200),
  (567, 385), (568, 200), (568, 288), (568, 320), (568, 567), (568, 568), (660, 600), (774, 704),
  (780, 705), (880, 800), (1280, 200), (2560, 1600),
]

// Hovering scrolls to a button, and fails if anything is then over it.
fn reach_buttons(you: Player, window: (Int, Int), labels: [Text]) {
  for label in labels {
    you.tab.hover(label)
    expect (window, label, is_inside(you.tab.bounding_box(label), window)) == (window, label, true)
  }
}

fn use_everything(you: Player, window: (Int, Int)) {
  (width, height) = window
  you.tab.resize(width, height)
  expect cell_width(you) >= 18.0 and not you.tab.overflows_horizontally(css("html"))
  for part in ["header", ".about", ".news", ".tally", ".controls"] {
    expect (window, part, you.tab.overflows_horizontally(css(part))) == (window, part, false)
  }

  bring_frame_into_view(you, window)

  // A finger on the picture shades, so it needs somewhere else to scroll from.
  canvas = you.tab.bounding_box(css("canvas"))
  expect canvas.width <= F64(width - 60) or canvas.height <= F64(height - 60)

  reach_buttons(you, window, [
    "Groves", "How to play", "Plant another", "Hold for wind", "Undo", "Redo", "Clear", "Room",
    "Hint",
  ])
  you.tab.press("g")
  expect not you.tab.overflows_horizontally(css("dialog"))
  reach_buttons(you, window, ["Close", "First Light", "Heartwood", "Wildwood 8×8"])
  you.tab.press("escape")
  you.tab.press("?")
  expect not you.tab.overflows_horizontally(css("dialog"))
  reach_buttons(you, window, ["Back to the trees"])
  you.tab.press("escape")
}

test "in any window the whole frame can be brought into view, and every button reached" {
  set_time_limit(480s)
  you = start_in("Wildwood 8×8")
  for window in windows { use_everything(you, window) }
}

// Neither the window's edge, the news's nor the buttons hide any of it.
fn is_in_full_view(you: Player, label: Str, window: (Int, Int)) -> Bool {
  (button, news) = (you.tab.bounding_box(label), you.tab.bounding_box(css(".news")))
  is_inside(button, window)
    and news.y <= button.y
    and button.y + button.height <= news.y + news.height
    and button.x + button.width <= news.x + news.width
    and not button.overlaps(you.tab.bounding_box(css(".controls")))
}

test "on a phone held sideways, the button that leads on comes into view, and the frame stays" {
  set_time_limit(120s)
  (width, height) = each((844, 340), (667, 331), (568, 320))
  you = start_on_touch_screen(width, height)
  for (grove, label) in [
    ("First Light", "Next grove"), ("Heartwood", "Leave the trail"), ("Copse 5×5", "Plant another"),
  ] {
    you.go_to(grove)
    notes = you.saved_notes()
    bare = notes.canopy_at(notes.place) else panic("the open grove isn't saved")
    leaves = reasoning.work_out(bare).canopy.crowns.flat_map(crown => crown.cells[1..].list())
    frame = frame_of(you)
    for cell in leaves {
      you.touch(cell.x, cell.y)
      you.tab.finger_up()
    }

    expect (label, is_in_full_view(you, label, (width, height))) == (label, true)
    expect frame_of(you) == frame
  }
}

// The corners of each layout that a sideways window can have, from 568 by 320 up.
const sideways_windows: List<(Int, Int)> = [
  (568, 320), (568, 480), (568, 481), (568, 567), (640, 400), (705, 704), (706, 705), (780, 705),
  (844, 390), (1280, 320), (1280, 800),
]

test "in any sideways window, however it's scrolled, solving shows the way on and moves no picture" {
  set_time_limit(480s)
  (grove, label) = each(
    ("First Light, solved", "Next grove"),
    ("Heartwood, solved", "Leave the trail"),
    ("Wildwood 8×8", "Plant another"),
  )

  you = start()
  you.shade_every_grove(bare => reasoning.work_out(bare).canopy)
  you.go_to(grove)
  you.tab.click("Clear")
  for window in sideways_windows {
    you.tab.resize(window.0, window.1)
    for scroll in [-2000.0, 100.0, 2000.0] {
      you.tab.scroll_by(css("canvas"), 0.0, scroll)
      frame = frame_of(you)
      you.tab.press("ctrl+z")
      expect (window, scroll, is_in_full_view(you, label, window)) == (window, scroll, true)
      expect frame_of(you) == frame
      you.tab.press("ctrl+shift+z")
    }
  }
}

test "in any window, a solved grove's buttons can be reached too" {
  set_time_limit(240s)
  you = start()
  you.solve_first_grove()
  for window in windows {
    you.tab.resize(window.0, window.1)
    expect not you.tab.overflows_horizontally(css("html"))
    reach_buttons(you, window, ["Groves", "How to play", "Next grove", "Hold for wind", "Undo"])
  }
}
