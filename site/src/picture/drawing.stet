// Shorthands for the canvas.
import browser
import math { tau }
import ./layout { Point, Rect }

pub type Pen = CanvasRenderingContext2D

// A canvas that's off the page, for what's painted once and then stamped on each frame.
pub fn new_sheet(width: F64, height: F64) -> Pen {
  canvas = document.create_element("canvas")
  canvas.width = width.ceil()
  canvas.height = height.ceil()
  canvas.get_context("2d") else panic("a new canvas has no context")
}

pub fn circle(pen: Pen, middle: Point, radius: F64) {
  pen.begin_path()
  pen.arc(middle.x, middle.y, radius, 0, tau)
}

pub fn square(pen: Pen, middle: Point, width: F64) {
  pen.begin_path()
  pen.round_rect(middle.x - width / 2.0, middle.y - width / 2.0, width, width, 0.12)
}

pub fn rounded(pen: Pen, rect: Rect, radius: F64) {
  corner = rect.middle - rect.half
  pen.begin_path()
  pen.round_rect(corner.x, corner.y, rect.half.x * 2.0, rect.half.y * 2.0, radius)
}

pub fn path(pen: Pen, points: [Point]) {
  pen.begin_path()
  for point in points { pen.line_to(point.x, point.y) }
}

pub fn fill(pen: Pen, color: Str) {
  pen.fill_style = color
  pen.fill()
}

pub fn stroke(pen: Pen, color: Str, width: F64) {
  pen.stroke_style = color
  pen.line_width = width
  pen.line_cap = :round
  pen.line_join = :round
  pen.stroke()
}

// A disk that fades to nothing at its rim. `rgb` is three numbers, as in "255 240 200".
pub fn glow(pen: Pen, middle: Point, radius: F64, rgb: Str, opacity: F64) {
  light = pen.create_radial_gradient(middle.x, middle.y, 0, middle.x, middle.y, radius)
  light.add_color_stop(0, "rgb({rgb} / {opacity})")
  light.add_color_stop(0.5, "rgb({rgb} / {opacity * 0.35})")
  light.add_color_stop(1, "rgb({rgb} / 0)")
  pen.fill_style = light
  circle(pen, middle, radius)
  pen.fill()
}

// Draws with the origin moved to a point, and then turned and scaled.
pub fn placed(pen: Pen, at: Point, angle: F64, scale: F64, draw: fn()) {
  pen.save()
  pen.translate(at.x, at.y)
  pen.rotate(angle)
  pen.scale(scale, scale)
  draw()
  pen.restore()
}

pub fn faded(pen: Pen, opacity: F64, draw: fn()) {
  if opacity <= 0.0 { return }
  pen.save()
  pen.global_alpha = pen.global_alpha * opacity
  draw()
  pen.restore()
}

pub fn stamp(pen: Pen, picture: HTMLCanvasElement, middle: Point, angle: F64, radius: F64) {
  placed(pen, middle, angle, radius, () => pen.draw_image(picture, -1, -1, 2, 2))
}

pub fn write(pen: Pen, text: Str, middle: Point, height: F64, color: Str) {
  // Some browsers draw a font badly if it's under a pixel high, however much it's then enlarged.
  placed(pen, middle, 0.0, height / 40.0, () => {
    pen.font = "700 40px system-ui, sans-serif"
    pen.text_align = :center
    pen.fill_style = color
    pen.fill_text(text, 0, 14)
  })
}
