// What a solved grove gets in place of its cells and numbers: birds and falling leaves.
import browser
import math { pi }
import ../rules/crown { Crown }
import ./drawing { Pen, faded, fill, placed }
import ./foliage
import ./layout { Layout, middle_of, polar }
import ./species

// Swifts wheel high above the trees, and show through the channels between them.
pub fn draw_birds(pen: Pen, layout: Layout, seconds: F64) {
  side = F64(layout.side)
  for i in 0..5 {
    bird = F64(i)
    angle = seconds * (0.22 + bird * 0.02) + bird * 1.1
    at = layout.middle() + polar(bird * 2.0, side * 0.1) + polar(angle, side * (0.2 + bird * 0.06))
    placed(pen, at, angle + pi / 2.0, side * 0.022, () => swift(pen, (seconds * 7.0 + bird).sin()))
  }
}

// It flies to the right, and `flap` goes from -1 to 1.
fn swift(pen: Pen, flap: F64) {
  for wing in [-1.0, 1.0] {
    span = wing * (0.95 + 0.2 * flap)
    pen.begin_path()
    pen.move_to(0.45, 0)
    pen.line_to(0.25, wing * 0.1)
    pen.quadratic_curve_to(0.3, span * 0.6, -0.4, span)
    pen.quadratic_curve_to(0, span * 0.5, -0.08, wing * 0.1)
    pen.line_to(-0.75, wing * 0.14)
    pen.line_to(-0.45, 0)
    fill(pen, "#2c4256")
  }
}

// A leaf lets go of each crown now and then, and looks larger as it falls toward the player.
pub fn draw_falling_leaf(pen: Pen, layout: Layout, owner: Int, crown: Crown, seconds: F64) {
  falls = seconds / 9.0 + F64(owner) * 0.37
  fallen = falls.floor_mod(1.0)
  twig = middle_of(crown.cells[falls.to_int_clamped(0) % crown.cells.size])
  at = layout.middle().toward(twig, 1.0 + fallen * fallen * 0.8) + polar(falls * 14.0, fallen * 0.4)
  faded(pen, min(1.0, (1.0 - fallen) * 5.0), () => {
    foliage.leaf(pen, at, falls * 11.0, 0.06 + fallen * 0.26)
    fill(pen, species.of(owner).tint().lighter(8.0).color())
  })
}
