// A leaf that's being moved: a ring where it still grows, and a line to the cell that it's over.
import browser
import ../rules/stroke { Carry }
import ./crowns { Leafage }
import ./drawing { Pen, circle, fill, path, square, stamp }
import ./layout { middle_of }

const ring_radius = 0.36

pub fn draw(pen: Pen, leafage: Leafage, carry: Carry) {
  (from, to) = (middle_of(carry.from), middle_of(carry.to))
  circle(pen, from, ring_radius)
  fill(pen, "rgb(255 255 255 / 0.45)")
  trace_boldly(pen)
  square(pen, to, 0.93)
  trace_boldly(pen)
  if carry.from != carry.to {
    path(pen, [from.toward(to, ring_radius / (to - from).length()), to])
    trace_boldly(pen)
  }

  // On a disk, it can't be taken for shading, or be lost against a crown.
  circle(pen, to, 0.31)
  fill(pen, "white")
  stamp(pen, leafage.sunlit, to, 0.0, 0.3)
}

fn trace_boldly(pen: Pen) {
  drawing.stroke(pen, crowns.wood, 0.08)
  drawing.stroke(pen, "white", 0.045)
}
