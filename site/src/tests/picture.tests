// What the picture shows, and what it has to leave in view.
import math
import test_tabs { TestColor, css, open_tab, wait }
import ../test_helpers/player { Player, resume, start_in }

with test_tabs

test "the first grove is drawn against the sky" {
  tab = open_tab("/")
  wait(100ms)
  expect tab.texts(css("h2")) == ["First Light"]
  box = tab.bounding_box(css("canvas"))
  sky = tab.color_at(css("canvas"), box.width / 2.0, box.height / 2.0)
  expect sky.b > 200 and sky.b > sky.r
}

test "each trunk's arrow points the way that it sways" {
  you = start_in("Over the Edge")
  picture = you.look()
  for (x, y, arrow) in [(1.0, 0.0, "←"), (3.0, 2.0, "↓"), (0.0, 3.0, "↑")] {
    for (dx, dy, way) in [(0.0, -0.4, "↑"), (0.4, 0.0, "→"), (0.0, 0.4, "↓"), (-0.4, 0.0, "←")] {
      seen = picture.color(x + dx, y + dy)
      expect ((seen.r, seen.g, seen.b) == (0xff, 0xf8, 0xe4)) == (way == arrow)
    }
  }
}

// A coarse print of the patch round a point, with "#" wherever it's dark.
fn print_of(you: Player, x: F64, y: F64) -> Text {
  picture = you.look()
  dots =
    List.filled_by(30, i => picture.color(x + F64(i % 5) * 0.022, y + F64(i / 5) * 0.026 - 0.065))
  dots.map(dot => if dot.g < 150 { "#" } else { "." }).join("")
}

fn likeness(one: Str, other: Str) -> Int {
  List.filled_by(one.size, i => one[i] == other[i]).count(it => it)
}

// The digit on the tag of a trunk in a 4×4 grove.
fn tag_print(you: Player, x: Int, y: Int) -> Text { print_of(you, F64(x) + 0.04, F64(y) + 0.35) }

fn has_tag(you: Player, x: F64, y: F64) -> Bool {
  seen = you.look().color(x - 0.12, y - 0.06)
  (seen.r, seen.g, seen.b) == (0x1b, 0x3a, 0x57)
}

test "an unfinished trunk shows how many cells it lacks, and keeps its number" {
  set_time_limit(240s)

  // Trees that lack 1, 2 and 3 cells show what those digits look like.
  you = resume(0, "..../b.a./b.../..c.")
  digits = [tag_print(you, 0, 2), tag_print(you, 2, 1), tag_print(you, 2, 3)]
  you.go_to("Headwind")
  (number, bare) = (print_of(you, -0.04, 1.0), tag_print(you, 0, 1))
  you.drag([(0, 1), (0, 2), (1, 2)])
  for (seen, lacks) in [(bare, 3), (tag_print(you, 0, 1), 1)] {
    expect digits.find_max_by(digit => likeness(digit, seen)) == lacks - 1
  }

  expect print_of(you, -0.04, 1.0) == number and has_tag(you, 0.0, 1.35)
  you.tap(0, 0)
  expect not has_tag(you, 0.0, 1.35)
}

test "a tag keeps clear of its trunk's arrow, and goes with it in a gust" {
  you = start_in("Over the Edge")
  expect has_tag(you, 3.0, 1.65) and not has_tag(you, 3.0, 2.35)
  you.tab.key_down("space")
  expect has_tag(you, 3.0, 2.65) and has_tag(you, 0.0, 0.35)
}

// The hue from 0 to 360, or none for what's nearly white or black.
fn hue_of(color: TestColor) -> Int? {
  TestColor { r, g, b, .. } = color
  (high, low) = (max(r, max(g, b)), min(r, min(g, b)))
  span = high - low
  if span < 45 { return none }
  if high == r { return (60 * (g - b) / span).floor_mod(360) }
  if high == g { 120 + 60 * (b - r) / span } else { 240 + 60 * (r - g) / span }
}

// Which of the first four kinds of tree show in at least three of 24 places round a cell.
fn kinds_at(you: Player, x: F64, y: F64) -> List<Text> {
  picture = you.look()
  hues = List
    .filled_by(24, i => F64(i) * math.tau / 24.0)
    .filter_map(angle => hue_of(picture.color(x + 0.32 * angle.cos(), y + 0.32 * angle.sin())))
  [("oak", 85, 115), ("ginkgo", 32, 56), ("pine", 148, 178), ("maple", 2, 28)]
    .filter(((_, low, high)) => hues.count(hue => low <= hue <= high) >= 3)
    .map(it => it.0)
}

test "two crowns that overlap in a gust both show there" {
  set_time_limit(120s)
  you = start_in("Headwind")
  you.drag([(0, 1), (0, 2), (1, 2)])
  you.tab.key_down("space")
  expect kinds_at(you, 2.0, 2.0) == ["oak", "ginkgo"] and kinds_at(you, 1.0, 2.0) == ["oak"]
  you.tab.key_up("space")
  expect kinds_at(you, 1.0, 2.0) == ["oak"] and kinds_at(you, 3.0, 2.0) == ["ginkgo"]
}

test "three crowns that land on one cell all show there" {
  set_time_limit(120s)
  you = resume(4, "....a/...../.dbb./.dccc/.d...")
  you.tab.key_down("space")
  expect kinds_at(you, 2.0, 2.0) == ["ginkgo", "pine", "maple"]
}

fn is_bark(color: TestColor) -> Bool { color.r < 110 and color.g < 85 and color.b < 70 }

test "in solved Heartwood, trunks pass behind the willow and the ginkgo" {
  set_time_limit(120s)
  you = resume(17, ".aaa.bbb/c.a..bb./cc.dd..f/ccc.d.ff/cc.e.fff/...ee.ff/ggg.ee../gggg..hh")
  you.tab.set_reduced_motion(true)
  picture = you.look()

  // These are on the birch's trunk and the maple's, first over sky and then over that other crown.
  for (x, y) in [(1.9, 4.85), (-1.0, 7.12), (5.1, 2.25), (8.0, 0.15)] {
    expect is_bark(picture.color(x, y))
  }

  for (x, y) in [(0.5, 5.85), (-0.1, 6.35), (6.2, 1.42)] { expect not is_bark(picture.color(x, y)) }

  // The cherry's is still in front of its own leaves.
  expect is_bark(picture.color(7.25, 4.08))
}
