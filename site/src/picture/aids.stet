// The help that a player can ask for: a tree's room to grow, and a hint.
import browser
import math { pi }
import ../rules/grid { Cell }
import ../rules/hints { Hint }
import ../rules/reach { Reach }
import ./drawing { Pen, circle, fill, path, placed, stroke }
import ./flags
import ./layout { Point, middle_of }
import ./marks
import ./species

pub fn draw_reach(pen: Pen, reach: Reach) {
  for cell in reach.dotted.cells() {
    circle(pen, middle_of(cell), 0.11)
    stroke(pen, "white", 0.06)
    fill(pen, species.of(reach.owner).tint().color())
  }

  for cell in reach.barred.cells() { placed(pen, middle_of(cell), 0.0, 1.0, () => wind_mark(pen)) }
}

pub fn draw_hint(pen: Pen, hint: Hint, seconds: F64) {
  if hint is :grow(step) {
    for cell in step.yielded.cells() { cross(pen, cell) }
  }

  circle(pen, middle_of(hint.leaf().cell), 0.33 + 0.02 * (seconds * 4.0).sin())
  stroke(pen, marks.bark, 0.1)
  stroke(pen, "#ffe27a", 0.055)
}

fn cross(pen: Pen, cell: Cell) {
  for arm in [Point(0.1, 0.1), Point(0.1, -0.1)] {
    path(pen, [middle_of(cell) - arm, middle_of(cell) + arm])
    stroke(pen, "#35526b", 0.05)
  }
}

// Three streaks that curl at their ends, like the icon on the wind's button.
fn wind_mark(pen: Pen) {
  pen.begin_path()
  for (y, end, curl) in [(-0.09, -0.03, -0.06), (0.0, 0.16, -0.06), (0.09, 0.05, 0.06)] {
    // A streak curls upward if `curl` is negative.
    way = curl / curl.abs()
    pen.move_to(-0.21, y)
    pen.arc(end, y + curl, curl.abs(), -way * pi / 2.0, way * pi * 0.8, curl < 0.0)
  }

  stroke(pen, "white", 0.1)
  stroke(pen, flags.color(:wind), 0.045)
}
