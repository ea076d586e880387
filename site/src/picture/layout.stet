// Where the frame lies on the canvas. The whole picture is drawn in cells, from the frame's top
// left corner, and this converts between those and pixels.
import ../rules/grid { Cell, Direction }

pub data Point { x: F64 = 0.0, y: F64 = 0.0 }
pub Point is vector

pub fn Point.new(x: F64, y: F64) -> Point { Point { x, y } }

pub fn Point.length(self) -> F64 { @x.hypot(@y) }

pub fn Point.angle(self) -> F64 { @y.atan2(@x) }

pub fn Point.toward(self, other: Point, share: F64) -> Point { self + (other - self) * share }

pub fn polar(angle: F64, length: F64) -> Point { Point(angle.cos(), angle.sin()) * length }

pub fn middle_of(cell: Cell) -> Point { Point(F64(cell.x) + 0.5, F64(cell.y) + 0.5) }

pub fn heading(direction: Direction) -> Point { Point(F64(direction.dx), F64(direction.dy)) }

// An upright rectangle, whose far corner is `half` from its middle.
pub data Rect { middle: Point, half: Point }

pub fn Rect.overlaps(self, other: Rect) -> Bool {
  (apart, least) = (@middle - other.middle, @half + other.half)
  apart.x.abs() < least.x and apart.y.abs() < least.y
}

// There's this much sky round the frame, so that a crown can be seen when it's blown out of it.
pub const margin = 1.0

pub data Layout { width: F64, height: F64, side: Int }

pub fn Layout.cell_pixels(self) -> F64 { min(@width, @height) / (F64(@side) + 2.0 * margin) }

pub fn Layout.middle(self) -> Point { Point(F64(@side), F64(@side)) / 2.0 }

// The size of the canvas, in cells.
pub fn Layout.extent(self) -> Point { Point(@width, @height) / @cell_pixels() }

// The top left corner of the canvas.
pub fn Layout.corner(self) -> Point { @middle() - @extent() / 2.0 }

pub fn Layout.cell_at(self, x: F64, y: F64) -> Cell {
  point = @corner() + Point(x, y) / @cell_pixels()
  Cell(point.x.floor().to_int_clamped(), point.y.floor().to_int_clamped())
}

test "the frame is centered, and a pixel just outside it isn't in its first cell" {
  layout = Layout { width: 800.0, height: 600.0, side: 4 }
  expect layout.cell_at(201.0, 101.0) == Cell(0, 0)
  expect layout.cell_at(199.0, 99.0) == Cell(-1, -1)
  expect layout.cell_at(599.0, 299.0) == Cell(3, 1)
}
