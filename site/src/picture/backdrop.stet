// The sky, and the dark forest that surrounds the clearing.
import browser
import math { tau }
import random
import ./drawing { Pen, faded, glow, new_sheet, path, stamp, stroke }
import ./foliage { Tint }
import ./layout { Layout, Point, polar }

// This is also the page's background, in style.css, so that the forest runs on behind the controls.
const deep_shade = "#0e1f19"

pub fn draw_sky(pen: Pen, layout: Layout) {
  side = F64(layout.side)
  blue = pen.create_linear_gradient(0, -1, side, side + 1.0)
  blue.add_color_stop(0, "#d9eef0")
  blue.add_color_stop(0.45, "#a5d6ee")
  blue.add_color_stop(1, "#6fb3e3")
  pen.fill_style = blue
  pen.fill_rect(layout.corner().x, layout.corner().y, layout.extent().x, layout.extent().y)

  sun = Point(-0.1, -0.2)
  glow(pen, sun, side * 0.9, "255 244 205", 0.9)
  glow(pen, sun, side * 0.25, "255 255 250", 1.0)
}

pub fn cloud() -> HTMLCanvasElement {
  var rng = random.new(4)
  pen = new_sheet(256.0, 256.0)
  for _ in 0..70 {
    puff = polar(rng.float() * tau, rng.float() * 90.0)
    middle = Point(128.0 + puff.x, 128.0 + puff.y * 0.35)
    glow(pen, middle, 12.0 + rng.float() * 24.0, "255 255 255", 0.35)
  }

  pen.canvas
}

pub fn draw_clouds(pen: Pen, layout: Layout, cloud: HTMLCanvasElement, seconds: F64) {
  side = F64(layout.side)
  for lane in 0..4 {
    // A cloud goes behind the forest at one side before it comes round again at the other.
    progress = (F64(lane) * 0.38 + 0.6 + seconds * (0.004 + F64(lane) * 0.001)).floor_mod(1.0)
    middle = Point(progress * 2.8 - 0.9, F64(lane) * 0.33) * side
    faded(pen, 0.7, () => stamp(pen, cloud, middle, F64(lane) * 3.1 - 0.15, side * 0.45))
  }
}

// Rings of trees, each darker and further out than the last.
pub fn draw_forest(pen: Pen, layout: Layout) {
  var rng = random.new(layout.side)
  radius = (F64(layout.side) + 2.0) * 0.06
  for ring, lightness in [30.0, 20.0, 13.0, 9.0] {
    tint = Tint { hue: 160.0 - lightness, saturation: 36.0, lightness }
    tuft = foliage.tuft(tint, 0.5, ring)
    edge = clearing_edge(layout, 0.72 + radius * (1.0 + F64(ring) * 0.5))
    if ring == 2 { shade_beyond(pen, layout, edge) }
    for point in edge {
      middle = point + polar(rng.float() * tau, radius * 0.35)
      stamp(pen, tuft, middle, rng.float() * tau, radius * (0.75 + rng.float() * 0.5))
    }
  }
}

// Points round a square with rounded corners, whose sides are this far outside the frame.
fn clearing_edge(layout: Layout, distance: F64) -> List<Point> {
  List.filled_by(72, i => {
    way = polar(F64(i) / 72.0 * tau, 1.0)
    stretch = (way.x.powi(6) + way.y.powi(6)).pow(-1.0 / 6.0)
    layout.middle() + way * (stretch * (layout.middle().x + distance))
  })
}

fn shade_beyond(pen: Pen, layout: Layout, edge: [Point]) {
  path(pen, edge)
  pen.rect(
    layout.corner().x - 1.0,
    layout.corner().y - 1.0,
    layout.extent().x + 2.0,
    layout.extent().y + 2.0,
  )
  pen.fill_style = deep_shade
  pen.fill(:evenodd)
}

// The air swirls, since a gust pushes each tree its own way.
pub fn draw_gust(pen: Pen, layout: Layout, seconds: F64) {
  for streak in 0..14 {
    radius = layout.middle().x * (0.3 + F64(streak) * 0.085)
    start = F64(streak) * 2.4 + seconds * 4.0 / radius.sqrt()
    pen.begin_path()
    pen.arc(layout.middle().x, layout.middle().y, radius, start, start + 0.6)
    stroke(pen, "rgb(255 255 255 / 0.7)", 0.025)
  }
}
