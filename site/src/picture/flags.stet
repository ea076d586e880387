// Outlines the leaves that collide, and labels them with the weather in which they do.
import browser
import ../rules/collisions { Leaf, Weather }
import ./drawing { Pen, faded, fill, path, placed, square, stroke, write }
import ./layout { Point, Rect, middle_of }
import ./marks
import ./motion { Motion }
import ./overlaps
import ./scene { Scene }

// These match the warnings' badges in style.css.
pub table color(weather: Weather) -> Str {
  :calm => "#d62839"
  :wind => "#6a3df0"
}

pub fn draw(pen: Pen, shown: Scene, moving: Motion) {
  for warning in shown.warnings {
    faded(pen, opacity(warning.weather, moving), () => {
      for it in warning.collisions {
        outline(
          pen,
          warning.weather,
          place(it.first, shown, moving),
          place(it.second, shown, moving),
        )
      }
    })
  }

  for (weather, spot) in labels(shown, moving) {
    faded(pen, opacity(weather, moving), () => {
      placed(pen, spot.middle, 0.0, label_scale(shown), () => label(pen, weather))
    })
  }
}

// A label stays much the same size on the screen, however small the cells are.
fn label_scale(shown: Scene) -> F64 { F64(shown.canopy.side + 3) / 11.0 }

// Each label takes the nearest spot that's clear of the trunks, and if it can, of all else.
fn labels(shown: Scene, moving: Motion) -> List<(Weather, Rect)> {
  var found = List<(Weather, Rect)>()
  if shown.warnings.is_empty() { return found }
  side = shown.canopy.side
  trunks = shown.canopy.crowns.flat_map(crown => {
    marks.footprint(crown, middle_of(crown.tree.trunk) + moving.shift(crown.tree), side)
  })

  var taken = trunks + worth_seeing(shown, moving)
  for warning in shown.warnings {
    if opacity(warning.weather, moving) <= 0.0 { continue }
    pair = warning.collisions[0]
    wanted = Rect {
      middle: place(pair.first, shown, moving).toward(place(pair.second, shown, moving), 0.5),
      half: Point(0.42, 0.19) * label_scale(shown),
    }

    spot = free_spot(wanted, taken, side) else free_spot(wanted, trunks, side) else continue
    taken.push(spot)
    found.push((warning.weather, spot))
  }

  found
}

// In a gust that's where crowns overlap, and otherwise the wind marks.
fn worth_seeing(shown: Scene, moving: Motion) -> List<Rect> {
  if moving.gust > 0.0 {
    return overlaps.piles(shown.canopy).map(pile => {
      Rect { middle: place(pile[0], shown, moving), half: Point(0.35, 0.35) }
    })
  }

  reach = shown.reach else return []
  reach.barred.cells().map(cell => Rect { middle: middle_of(cell), half: Point(0.25, 0.25) })
}

// Steps of an eighth of a cell, up to two cells each way, with the shortest first.
const nudges: List<Point> = List
  .filled_by(33 * 33, i => Point(F64(i / 33 - 16), F64(16 - i % 33)) / 8.0)
  .sorted_by(nudge => nudge.x * nudge.x + nudge.y * nudge.y)

// The nearest place to the wanted one that's on the canvas, and covers nothing that's taken.
fn free_spot(wanted: Rect, taken: [Rect], side: Int) -> Rect? {
  for nudge in nudges {
    spot = Rect { ..wanted, middle: wanted.middle + nudge }
    is_in_view = [spot.middle.x, spot.middle.y].all(it => -0.5 <= it <= F64(side) + 0.5)
    if is_in_view and not taken.any(it => it.overlaps(spot)) { return spot }
  }

  none
}

// What's wrong in the wind is always flagged, but what's wrong in calm can't be seen in a gust.
fn opacity(weather: Weather, moving: Motion) -> F64 {
  if weather == :calm { 1.0 - moving.gust } else { 1.0 }
}

fn place(leaf: Leaf, shown: Scene, moving: Motion) -> Point {
  middle_of(leaf.cell) + moving.shift(shown.canopy.crowns[leaf.owner].tree)
}

// A leaf may collide in both weathers, so the wind's outline lies inside the other.
fn outline(pen: Pen, weather: Weather, first: Point, second: Point) {
  for middle in [first, second] {
    square(pen, middle, if weather == :calm { 0.98 } else { 0.84 })
    stroke(pen, "white", 0.08)
    stroke(pen, color(weather), 0.045)
  }

  gap = (second - first).length()
  if gap > 1.1 {
    path(pen, [first.toward(second, 0.5 / gap), second.toward(first, 0.5 / gap)])
    stroke(pen, color(weather), 0.035)
  }
}

fn label(pen: Pen, weather: Weather) {
  pen.begin_path()
  pen.round_rect(-0.39, -0.16, 0.78, 0.32, 0.16)
  stroke(pen, "white", 0.05)
  fill(pen, color(weather))
  write(pen, weather.name, Point {}, 0.22, "white")
}
