// What the player reads off the picture: the cells, and each trunk's number, arrow and tag.
import browser
import ../rules/crown { Crown }
import ../rules/grove { Side }
import ../rules/region { Region }
import ./drawing { Pen, circle, fill, path, placed, rounded, square, stroke, write }
import ./layout { Point, Rect, heading, middle_of }

pub const bark = "#33241a"
const cream = "#fff8e4"
const slate = "#1b3a57"

pub fn draw_cells(pen: Pen, side: Side) {
  for cell in Region.frame(side).cells() {
    square(pen, middle_of(cell), 0.95)
    fill(pen, "rgb(255 255 255 / 0.22)")
    stroke(pen, "rgb(45 100 140 / 0.34)", F64(side + 2) * 0.002)
  }
}

pub fn draw_cursor(pen: Pen, at: Point) {
  square(pen, at, 0.93)
  stroke(pen, cream, 0.1)
  stroke(pen, bark, 0.05)
}

// A trunk is pale until its crown is full, and then turns dark.
pub fn draw_trunk(pen: Pen, crown: Crown, at: Point) {
  (face, ink) = if crown.is_full() { (bark, cream) } else { (cream, bark) }
  placed(pen, at, heading(crown.tree.sway).angle(), 1.0, () => {
    head = [Point(0.35, -0.1), Point(0.45, 0.0), Point(0.35, 0.1), Point(0.45, 0.0), Point {}]
    path(pen, head)
    stroke(pen, bark, 0.11)
    stroke(pen, cream, 0.055)
  })

  circle(pen, at, 0.235)
  fill(pen, face)
  stroke(pen, ink, 0.03)
  write(pen, "{crown.tree.size}", at, 0.31, ink)
}

// What a trunk's number, arrow and tag cover.
pub fn footprint(crown: Crown, at: Point, side: Side) -> List<Rect> {
  var covered: List<Rect> = [
    Rect { middle: at, half: Point(0.26, 0.26) },
    Rect { middle: at + heading(crown.tree.sway) * 0.35, half: Point(0.17, 0.17) },
  ]
  if tag_of(crown, at, side) is some(tag) { covered.push(tag) }
  covered
}

// How many cells the crown lacks. The sign, the shape and the color all set it apart from the
// trunk's number.
pub fn draw_tag(pen: Pen, crown: Crown, at: Point, side: Side) {
  tag = tag_of(crown, at, side) else return
  rounded(pen, tag, 0.05)
  stroke(pen, "white", 0.03)
  fill(pen, slate)
  write(pen, "−{crown.missing()}", tag.middle, tag.half.y * 2.0, "white")
}

// It hangs under an unfinished trunk, unless the arrow is there. It takes more of a small cell.
fn tag_of(crown: Crown, at: Point, side: Side) -> Rect? {
  if crown.is_full() { return none }
  half = Point(0.25, 0.14) * (F64(side + 6) / 14.0)
  away = heading(if crown.tree.sway == :down { :up } else { :down })
  Rect { middle: at + away * (0.25 + half.y), half }
}
