// Paints round tufts of leaves, from which the crowns and the surrounding forest are stamped.
import browser
import math { tau }
import random
import ./drawing { Pen, circle, fill, new_sheet }
import ./layout { Point, polar }

pub data Tint { hue: F64, saturation: F64, lightness: F64 }

pub fn Tint.color(self) -> Text { "hsl({@hue} {@saturation}% {@lightness}%)" }

pub fn Tint.lighter(self, amount: F64) -> Tint { Tint { ..self, lightness: @lightness + amount } }

const tuft_pixels = 288.0
const sprays_per_tuft = 64
const leaves_per_spray = 7

// The tuft fills a square from -1 to 1. No sky shows through within `solid_radius` of its middle.
pub fn tuft(tint: Tint, solid_radius: F64, seed: Int) -> HTMLCanvasElement {
  var rng = random.new(seed)
  pen = new_sheet(tuft_pixels, tuft_pixels)
  pen.scale(tuft_pixels / 2.0, tuft_pixels / 2.0)
  pen.translate(1, 1)
  circle(pen, Point {}, solid_radius)
  fill(pen, tint.lighter(-5.0).color())
  for _ in 0..sprays_per_tuft {
    stem = polar(rng.float() * tau, rng.float().sqrt() * 0.76)
    shade = Tint { ..tint.lighter(rng.normal() * 3.5), hue: tint.hue + rng.normal() * 4.0 }
    for _ in 0..leaves_per_spray {
      angle = stem.angle() + rng.normal() * 1.3
      leaf(pen, stem + polar(angle, rng.float() * 0.06), angle, 0.13 + rng.float() * 0.05)
      fill(pen, shade.lighter(rng.normal() * 2.0).color())
    }
  }

  pen.canvas
}

pub fn leaf(pen: Pen, stalk: Point, angle: F64, length: F64) {
  tip = stalk + polar(angle, length)
  left = stalk + polar(angle - 0.9, length * 0.7)
  right = stalk + polar(angle + 0.9, length * 0.7)
  pen.begin_path()
  pen.move_to(stalk.x, stalk.y)
  pen.quadratic_curve_to(left.x, left.y, tip.x, tip.y)
  pen.quadratic_curve_to(right.x, right.y, stalk.x, stalk.y)
}
