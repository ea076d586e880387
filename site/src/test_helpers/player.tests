// Helpers that work the page as a player does, and look at its canvas.
import json
import test_tabs { BrowserTab, TestColor, css, open_blank_tab, open_tab, wait }
import ../rules/canopy { Canopy }
import ../rules/journal { Journal, StopIndex }
import ../rules/planting
import ../rules/trail
import ./sketches

// `side` is how many cells there are across the grove that's showing.
pub data Player { tab: BrowserTab, side: Int = 4 }

pub fn start() -> Player {
  tab = open_tab("/")
  tab.set_frame_rate(4)
  Player { tab }
}

pub fn start_on_touch_screen(width: Int, height: Int) -> Player {
  tab = open_blank_tab()
  tab.add_touch_screen()
  tab.resize(width, height)
  tab.visit("/")
  tab.set_frame_rate(4)
  Player { tab }
}

// Starts from a save in which this grove of the trail is open, with the rows that `shading` gives.
pub fn resume(index: StopIndex, rows: Str) -> Player {
  grove = trail.stops[index].grove
  var notes = Journal()
  notes.note(:trail(index), sketches.shaded_as(grove, rows))
  you = Player { ..start(), side: grove.side }
  you.tab.store(:local, "shy-treetops", json.encode(notes))
  you.tab.reload()
  you
}

// Reloads from a save in which every grove is shaded as `shade` says.
pub fn Player.shade_every_grove(self, shade: fn(Canopy) -> Canopy) {
  var notes = Journal()
  for spread in planting.Spread.all {
    notes.note(:wild(spread), shade(Canopy(planting.plant(spread, 1))))
  }

  for index in reverse 0..trail.stops.size {
    notes.note(:trail(index), shade(Canopy(trail.stops[index].grove)))
  }

  @tab.store(:local, "shy-treetops", json.encode(notes))
  @tab.reload()
}

// Where a point is on the canvas, if 0, 0 is the middle of the first cell.
pub fn Player.pixel(self, x: F64, y: F64) -> (F64, F64) {
  box = @tab.bounding_box(css("canvas"))
  cell = min(box.width, box.height) / F64(@side + 2)
  half = F64(@side - 1) / 2.0
  (box.width / 2.0 + (x - half) * cell, box.height / 2.0 + (y - half) * cell)
}

pub fn Player.point_at(self, x: Int, y: Int) {
  (left, top) = @pixel(F64(x), F64(y))
  @tab.point_at(css("canvas"), left, top)
}

pub fn Player.touch(self, x: Int, y: Int, finger: Int = 1) {
  (left, top) = @pixel(F64(x), F64(y))
  @tab.finger_down(css("canvas"), left, top, finger: finger)
}

pub fn Player.slide(self, x: Int, y: Int, finger: Int = 1) {
  (left, top) = @pixel(F64(x), F64(y))
  @tab.finger_move(css("canvas"), left, top, finger: finger)
}

// Presses on the first cell and goes through the rest, without letting go.
pub fn Player.hold(self, cells: [(Int, Int)]) {
  for i, (x, y) in cells {
    @point_at(x, y)
    if i == 0 { @tab.pointer_down() }
  }
}

pub fn Player.drag(self, cells: [(Int, Int)]) {
  @hold(cells)
  @tab.pointer_up()
}

pub fn Player.tap(self, x: Int, y: Int) { @drag([(x, y)]) }

pub type Pointer = mouse | finger

// Scrolls to the target if need be, and returns where its middle is in the window.
pub fn Player.aim_at(self, target: Str) -> (F64, F64) {
  @tab.hover(target)
  box = @tab.bounding_box(target)
  ((box.x + box.width / 2.0).round(), (box.y + box.height / 2.0).round())
}

// Presses a spot in the window, whatever is there, without letting go.
pub fn Player.hold_spot(self, pointer: Pointer, spot: (F64, F64)) {
  layer = css(if @tab.is_visible(css("dialog")) { "dialog" } else { "html" })
  box = @tab.bounding_box(layer)
  (x, y) = (spot.0 - box.x, spot.1 - box.y)
  match pointer {
    :mouse => {
      @tab.point_at(layer, x, y)
      @tab.pointer_down()
    }
    :finger => @tab.finger_down(layer, x, y)
  }
}

pub fn Player.lift(self, pointer: Pointer) {
  if pointer == :mouse { @tab.pointer_up() } else { @tab.finger_up() }
}

pub fn Player.press_spot(self, pointer: Pointer, spot: (F64, F64)) {
  @hold_spot(pointer, spot)
  @lift(pointer)
}

pub fn Player.solve_first_grove(self) {
  @drag([(0, 2), (0, 0)])
  @drag([(2, 1), (2, 0), (3, 0)])
  @drag([(1, 3), (3, 3), (3, 2)])
}

// It then waits, so that the next press isn't taken for the rest of a double click.
pub fn Player.go_to(self, grove: Str) {
  @tab.click("Groves")
  @tab.click(grove)
  wait(510ms)
}

// Goes to another window and back, so that this one loses the focus. Whatever was held is never
// reported to have been let go.
pub fn Player.look_away(self) {
  @tab.hide()
  @tab.show()
}

pub fn Player.tally(self) -> Text { @tab.texts(css(".tally li")).join(", ") }

pub fn Player.news(self) -> List<Text> { @tab.texts(css(".news p")) }

pub fn Player.color(self, x: F64, y: F64) -> TestColor {
  (left, top) = @pixel(x, y)
  @tab.color_at(css("canvas"), left, top)
}

// Reads the frame off the canvas once it has settled, as rows with slashes between them. It knows
// the first three kinds of tree by their hues: "o" is oak, "g" is ginkgo and "p" is pine.
pub fn Player.sees(self) -> Text {
  wait(1s)
  rows = List.filled_by(@side, y => {
    List.filled_by(@side, x => @foliage_at(F64(x), F64(y))).join("")
  })

  rows.join("/")
}

// A branch or a mark may be in the way, so this looks in a few places.
pub fn Player.foliage_at(self, x: F64, y: F64) -> Text {
  for (dx, dy) in [(-0.23, -0.23), (0.23, 0.23), (-0.23, 0.23)] {
    TestColor { r, g, b, .. } = @color(x + dx, y + dy)
    if b > 190 { return "." }
    if r > 180 and g > 130 and b < 110 { return "g" }
    if g > r and g > b {
      return if r > b { "o" } else { "p" }
    }
  }

  "?"
}

// The cells that have a wind mark, as the page names them, by row and then column from 1.
pub fn Player.wind_marks(self) -> List<(Int, Int)> {
  wait(1s)
  cells = List.filled_by(@side * @side, i => (i / @side + 1, i % @side + 1))
  cells.filter(((row, column)) => {
    // A warning's label has this color too, but isn't tall enough to reach both curls.
    [(0.0, 0.0), (-0.03, -0.21), (0.05, 0.21)].all(((dx, dy)) => {
      @color(F64(column - 1) + dx, F64(row - 1) + dy) == wind_color
    })
  })
}

const wind_color = TestColor { r: 0x6a, g: 0x3d, b: 0xf0, a: 255 }

// The weathers whose outlines are drawn round a cell.
pub fn Player.flags(self, x: Int, y: Int) -> List<Text> {
  var found = List<Text>()
  if @color(F64(x) - 0.49, F64(y)) == TestColor { r: 0xd6, g: 0x28, b: 0x39, a: 255 } {
    found.push("calm")
  }

  if @color(F64(x) - 0.42, F64(y) - 0.25) == wind_color { found.push("wind") }

  found
}
