// The help that a player can ask for: a tree's room to grow, and a hint.
import ../rules/grid { Cell }
import ../rules/hints { Hint }
import ../rules/region { Region }
import ./drawing { Pen, circle, fill, path, stroke }
import ./layout { Point, middle_of }
import ./species

pub fn draw_room(pen: Pen, owner: Int, room: Region) {
  for cell in room.cells() {
    circle(pen, middle_of(cell), 0.11)
    stroke(pen, "white", 0.06)
    fill(pen, species.of(owner).tint().color())
  }
}

pub fn draw_hint(pen: Pen, hint: Hint, seconds: F64) {
  if hint is :grow(step) {
    draw_room(pen, step.owner, step.room)
    for cell in step.yielded.cells() { cross(pen, cell) }
  }

  circle(pen, middle_of(hint.leaf().cell), 0.33 + 0.02 * (seconds * 4.0).sin())
  stroke(pen, "#33241a", 0.1)
  stroke(pen, "#ffe27a", 0.055)
}

fn cross(pen: Pen, cell: Cell) {
  for arm in [Point(0.1, 0.1), Point(0.1, -0.1)] {
    path(pen, [middle_of(cell) - arm, middle_of(cell) + arm])
    stroke(pen, "#35526b", 0.05)
  }
}
