// What the player reads off the picture: the cells, and each trunk's number and arrow.
import browser
import ../rules/crown { Crown }
import ../rules/grove { Side }
import ../rules/region { Region }
import ./drawing { Pen, circle, fill, path, placed, square, stroke, write }
import ./layout { Layout, Point, heading, middle_of }

const bark = "#33241a"
const cream = "#fff8e4"

pub fn draw_cells(pen: Pen, side: Side) {
  for cell in Region.frame(side).cells() {
    square(pen, middle_of(cell), 0.95)
    fill(pen, "rgb(255 255 255 / 0.22)")
    stroke(pen, "rgb(45 100 140 / 0.34)", F64(side + 2) * 0.002)
  }
}

pub fn draw_cursor(pen: Pen, at: Point) {
  square(pen, at, 0.93)
  stroke(pen, cream, 0.1)
  stroke(pen, bark, 0.05)
}

// A trunk is pale until its crown is full, and then turns dark.
pub fn draw_trunk(pen: Pen, crown: Crown, at: Point) {
  (face, ink) = if crown.is_full() { (bark, cream) } else { (cream, bark) }
  placed(pen, at, heading(crown.tree.sway).angle(), 1.0, () => {
    head = [Point(0.35, -0.1), Point(0.45, 0.0), Point(0.35, 0.1), Point(0.45, 0.0), Point {}]
    path(pen, head)
    stroke(pen, bark, 0.11)
    stroke(pen, cream, 0.055)
  })

  circle(pen, at, 0.235)
  fill(pen, face)
  stroke(pen, ink, 0.03)
  write(pen, "{crown.tree.size}", at, 0.31, ink)
}
