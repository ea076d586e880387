// Helpers that read the page's canvas. A point is in cells, where 0, 0 is the first cell's middle.
import test_tabs { BoundingBox, BrowserTab, TestColor, css }

// `side` is how many cells there are across the grove that's showing.
pub data Picture { tab: BrowserTab, box: BoundingBox, side: Int }

// Where a point is, from the canvas's top left corner.
pub fn Picture.pixel(self, x: F64, y: F64) -> (F64, F64) {
  cell = min(@box.width, @box.height) / F64(@side + 2)
  half = F64(@side - 1) / 2.0
  (@box.width / 2.0 + (x - half) * cell, @box.height / 2.0 + (y - half) * cell)
}

pub fn Picture.color(self, x: F64, y: F64) -> TestColor {
  (left, top) = @pixel(x, y)
  @tab.color_at(css("canvas"), left, top)
}

// The frame's cells, in reading order.
pub fn Picture.cells(self) -> List<(Int, Int)> {
  List.filled_by(@side * @side, i => (i % @side, i / @side))
}

// The frame as rows with slashes between them, and a letter for each cell.
pub fn Picture.rows(self, letter_at: fn(F64, F64) -> Text) -> Text {
  rows = List.filled_by(@side, y => List.filled_by(@side, x => letter_at(F64(x), F64(y))).join(""))
  rows.join("/")
}

pub fn Picture.crowns(self) -> Text { @rows((x, y) => @foliage_at(x, y)) }

// It knows the first three kinds of tree by their hues: "o" is oak, "g" is ginkgo and "p" is pine.
// A branch or a mark may be in the way, so it looks in a few places.
pub fn Picture.foliage_at(self, x: F64, y: F64) -> Text {
  for (dx, dy) in [(-0.23, -0.23), (0.23, 0.23), (-0.23, 0.23)] {
    TestColor { r, g, b, .. } = @color(x + dx, y + dy)
    if b > 190 { return "." }
    if r > 180 and g > 130 and b < 110 { return "g" }
    if g > r and g > b {
      return if r > b { "o" } else { "p" }
    }
  }

  "?"
}

const wind_color = TestColor { r: 0x6a, g: 0x3d, b: 0xf0, a: 255 }

// The cells that have a wind mark.
pub fn Picture.wind_marks(self) -> List<(Int, Int)> {
  @cells().filter(((x, y)) => {
    // A warning's label has this color too, but isn't tall enough to reach both curls.
    [(0.0, 0.0), (-0.03, -0.21), (0.05, 0.21)].all(((dx, dy)) => {
      @color(F64(x) + dx, F64(y) + dy) == wind_color
    })
  })
}

// The weathers whose outlines are drawn round a cell.
pub fn Picture.flags(self, x: Int, y: Int) -> List<Text> {
  var found = List<Text>()
  if @color(F64(x) - 0.49, F64(y)) == TestColor { r: 0xd6, g: 0x28, b: 0x39, a: 255 } {
    found.push("calm")
  }

  if @color(F64(x) - 0.42, F64(y) - 0.25) == wind_color { found.push("wind") }

  found
}
