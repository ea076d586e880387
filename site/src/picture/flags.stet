// Outlines the leaves that collide, and labels them with the weather in which they do.
import browser
import ../rules/collisions { Leaf, Weather }
import ./drawing { Pen, faded, fill, path, placed, square, stroke, write }
import ./layout { Point, middle_of }
import ./motion { Motion }
import ./scene { Scene }

// These match the warnings' badges in style.css.
pub table color(weather: Weather) -> Str {
  :calm => "#d62839"
  :wind => "#6a3df0"
}

pub fn draw(pen: Pen, shown: Scene, moving: Motion) {
  for warning in shown.warnings {
    faded(pen, opacity(warning.weather, moving), () => {
      for it in warning.collisions {
        outline(
          pen,
          warning.weather,
          place(it.first, shown, moving),
          place(it.second, shown, moving),
        )
      }
    })
  }

  draw_labels(pen, shown, moving)
}

fn draw_labels(pen: Pen, shown: Scene, moving: Motion) {
  // A label stays much the same size on the screen, however small the cells are.
  scale = F64(shown.canopy.side + 3) / 11.0
  var taken = shown.canopy.crowns.map(it => middle_of(it.tree.trunk) + moving.shift(it.tree))
  for warning in shown.warnings {
    pair = warning.collisions[0]
    between = place(pair.first, shown, moving).toward(place(pair.second, shown, moving), 0.5)
    spot = free_spot(between, taken)
    taken.push(spot)
    faded(pen, opacity(warning.weather, moving), () => {
      placed(pen, spot, 0.0, scale, () => label(pen, warning.weather))
    })
  }
}

// The nearest place above or below the wanted one where a label covers no trunk or other label.
fn free_spot(wanted: Point, taken: [Point]) -> Point {
  spots = [0.0, 0.25, -0.25, 0.5, -0.5, 0.75, -0.75, 1.0].map(drop => wanted + Point(0.0, drop))
  spots.first_where(
    spot => taken.all(it => (it.x - spot.x).abs() > 0.8 or (it.y - spot.y).abs() > 0.4)
  ) else wanted
}

expect free_spot(Point(1.0, 1.0), [Point(2.0, 1.0)]) == Point(1.0, 1.0)
expect free_spot(Point(1.0, 1.0), [Point(1.0, 1.0), Point(1.5, 1.5)]) == Point(1.0, 0.5)

// What's wrong in the wind is always flagged, but what's wrong in calm can't be seen in a gust.
fn opacity(weather: Weather, moving: Motion) -> F64 {
  if weather == :calm { 1.0 - moving.gust } else { 1.0 }
}

fn place(leaf: Leaf, shown: Scene, moving: Motion) -> Point {
  middle_of(leaf.cell) + moving.shift(shown.canopy.crowns[leaf.owner].tree)
}

// A leaf may collide in both weathers, so the wind's outline lies inside the other.
fn outline(pen: Pen, weather: Weather, first: Point, second: Point) {
  for middle in [first, second] {
    square(pen, middle, if weather == :calm { 0.98 } else { 0.84 })
    stroke(pen, "white", 0.08)
    stroke(pen, color(weather), 0.045)
  }

  gap = (second - first).length()
  if gap > 1.1 {
    path(pen, [first.toward(second, 0.5 / gap), second.toward(first, 0.5 / gap)])
    stroke(pen, color(weather), 0.035)
  }
}

fn label(pen: Pen, weather: Weather) {
  pen.begin_path()
  pen.round_rect(-0.39, -0.16, 0.78, 0.32, 0.16)
  stroke(pen, "white", 0.05)
  fill(pen, color(weather))
  write(pen, weather.name, Point {}, 0.22, "white")
}
