// Seen from the ground, a trunk comes in from the edge of the view and narrows toward the zenith.
import browser
import math { pi, tau }
import ../rules/crown { Crown, Tree }
import ./crowns
import ./drawing { Pen, circle, fill }
import ./layout { Layout, Point, middle_of, polar }
import ./motion { Motion }

// `across` is one cell long, and points to the side that faces the sun. `girth` is the radius at
// the foot.
data Trunk { top: Point, waist: Point, foot: Point, across: Point, girth: F64 }

const top_radius = 0.06

// A solved crown's leaves reach this far from the middle of each cell, which covers its corners.
const leafy_radius = 0.71

pub fn draw(pen: Pen, layout: Layout, tree: Tree, moving: Motion) {
  trunk = Trunk(layout, tree, moving)
  trunk.strip(pen, -1.0, [crowns.wood, "#2c2118", "#1f1b14", "#121c15", "#121c1500"])

  // Overlapping strips of light make it look round.
  for start in [-0.2, 0.2, 0.5, 0.75] {
    trunk.strip(pen, start, ["#e0aa6400", "#e0aa6414", "#e0aa640c", "#e0aa6400", "#e0aa6400"])
  }

  circle(pen, trunk.top, top_radius)
  fill(pen, crowns.wood)
}

// Just the part of the trunk that has its own leaves behind it.
pub fn draw_over_crown(pen: Pen, layout: Layout, crown: Crown, moving: Motion) {
  pen.save()
  pen.begin_path()
  for cell in crown.cells {
    middle = middle_of(cell) + moving.shift(crown.tree)
    pen.move_to(middle.x + leafy_radius, middle.y)
    pen.arc(middle.x, middle.y, leafy_radius, 0, tau)
  }

  pen.clip()
  draw(pen, layout, crown.tree, moving)
  pen.restore()
}

fn Trunk.new(layout: Layout, tree: Tree, moving: Motion) -> Trunk {
  at_rest = middle_of(tree.trunk)

  // Each leans a little, so that two which are in line with the zenith don't hide each other.
  outward = (at_rest - layout.middle()).angle() + 0.14 * (at_rest.x * 2.0 + at_rest.y * 7.0).sin()
  foot = layout.middle() + polar(outward, (layout.middle().x + 2.0) * 1.4)
  across = polar(outward + pi / 2.0, 1.0)
  Trunk {
    top: at_rest + moving.shift(tree),
    waist: foot.toward(at_rest, 0.6) + polar(F64(tree.size) * 2.0, 0.3),
    foot,
    across: if across.x + across.y < 0.0 { across } else { across * -1.0 },
    girth: 0.2 + F64(tree.size) * 0.025,
  }
}

// Fills the trunk from `start` to its sunny edge, where -1 is the shady edge and 1 the sunny one.
// The colors run from its top to its foot.
fn Trunk.strip(self, pen: Pen, start: F64, colors: [Str]) {
  (top, waist, foot) = @line(start)
  (sunny_top, sunny_waist, sunny_foot) = @line(1.0)
  pen.begin_path()
  pen.move_to(top.x, top.y)
  pen.quadratic_curve_to(waist.x, waist.y, foot.x, foot.y)
  pen.line_to(sunny_foot.x, sunny_foot.y)
  pen.quadratic_curve_to(sunny_waist.x, sunny_waist.y, sunny_top.x, sunny_top.y)

  gradient = pen.create_linear_gradient(@top.x, @top.y, @foot.x, @foot.y)
  for i, color in colors {
    gradient.add_color_stop(F64(i) / F64(colors.size - 1), color)
  }

  pen.fill_style = gradient
  pen.fill()
}

fn Trunk.line(self, offset: F64) -> (Point, Point, Point) {
  (narrow, wide) = (@across * (offset * top_radius), @across * (offset * @girth))
  (@top + narrow, @waist + narrow.toward(wide, 0.25), @foot + wide)
}
