// Draws crowns as they look from below, with sunlit edges, a darker heart and branches in front.
import browser
import math { tau }
import ../rules/crown { Tree }
import ../rules/grid { Cell }
import ./drawing { Pen, stamp, stroke }
import ./foliage { Tint }
import ./layout { Point, middle_of, polar }
import ./motion { Motion, Sprig, eased }
import ./species { Species }

pub const wood = "#38281c"

pub type Leafage { pub readonly sunlit: HTMLCanvasElement, shaded: HTMLCanvasElement }

pub fn Leafage.new(kind: Species) -> Leafage {
  bright = Tint {
    hue: kind.hue - 5.0,
    saturation: kind.saturation + 8.0,
    lightness: kind.lightness + 13.0,
  }

  Leafage {
    sunlit: foliage.tuft(bright, 0.6, Int(kind)),
    shaded: foliage.tuft(kind.tint(), 0.2, Int(kind) + 50),
  }
}

data Tuft { middle: Point, radius: F64 }

pub fn draw(pen: Pen, leafage: Leafage, moving: Motion, owner: Int, tree: Tree) {
  sprigs = moving.sprigs.filter(sprig => sprig.owner == owner)
  tufts = sprigs.flat_map(sprig => tufts_of(sprig, moving))
  fullness = 1.0 + 0.24 * eased(moving.bloom)
  for (picture, scale) in [(leafage.sunlit, 1.0), (leafage.shaded, 0.8)] {
    for tuft in tufts {
      turn = scatter(tuft.middle * scale) * tau
      phase = moving.seconds * 1.3 + turn * 5.0
      rustle = phase.sin() * 0.04 + (phase * 6.0).sin() * 0.05 * moving.gust
      stamp(pen, picture, tuft.middle, turn + rustle, tuft.radius * scale * fullness)
    }
  }

  for sprig in sprigs { draw_branch(pen, sprig, tree) }
}

// A tuft for the cell, and smaller ones that join it to the crown's cells to its right and below.
fn tufts_of(sprig: Sprig, moving: Motion) -> List<Tuft> {
  middle = middle_of(sprig.cell)
  right = min(sprig.growth, moving.growth(sprig.owner, sprig.cell.step(:right)))
  below = min(sprig.growth, moving.growth(sprig.owner, sprig.cell.step(:down)))
  corner = min(min(right, below), moving.growth(sprig.owner, sprig.cell.step(:right).step(:down)))
  tufts = [
    Tuft { middle, radius: eased(sprig.growth) * 0.62 },
    Tuft { middle: middle + Point(0.5, 0.0), radius: eased(right) * 0.52 },
    Tuft { middle: middle + Point(0.0, 0.5), radius: eased(below) * 0.52 },
    Tuft { middle: middle + Point(0.5, 0.5), radius: eased(corner) * 0.52 },
  ]
  tufts.filter(tuft => tuft.radius > 0.0)
}

fn draw_branch(pen: Pen, sprig: Sprig, tree: Tree) {
  grown = eased(sprig.growth)
  from = fork(sprig.parent, tree)
  reach = (fork(sprig.cell, tree) - from) * grown
  branch = Bough(from, reach, scatter(middle_of(sprig.cell)) - 0.5)
  branch.draw(pen, 0.11 / (1.0 + F64(sprig.cell.distance(tree.trunk))))

  // Twigs go all round a trunk, and fan out from the end of a branch.
  fan = if sprig.cell == tree.trunk { tau / 5.0 } else { 0.55 }
  for twig in -2..=2 {
    chance = scatter(middle_of(sprig.cell) * F64(twig + 4))
    angle = reach.angle() + (F64(twig) + chance - 0.5) * fan
    base = branch.at(1.0 - F64(twig.abs()) * (0.06 + chance * 0.18))
    Bough(base, polar(angle, (0.24 + chance * 0.14) * grown), chance - 0.5).draw(pen, 0.014)
  }
}

data Bough { from: Point, elbow: Point, to: Point }

fn Bough.new(from: Point, reach: Point, bend: F64) -> Bough {
  Bough { from, elbow: from + polar(reach.angle() + bend, reach.length() / 2.0), to: from + reach }
}

// The point that's this share of the way along the curve.
fn Bough.at(self, share: F64) -> Point {
  @from.toward(@elbow, share).toward(@elbow.toward(@to, share), share)
}

fn Bough.draw(self, pen: Pen, width: F64) {
  pen.begin_path()
  pen.move_to(@from.x, @from.y)
  pen.quadratic_curve_to(@elbow.x, @elbow.y, @to.x, @to.y)
  stroke(pen, wood, width)
}

// Where a cell's branch divides, which is a little off its middle so that it doesn't look ruled.
fn fork(cell: Cell, tree: Tree) -> Point {
  middle = middle_of(cell)
  if cell == tree.trunk { middle } else { middle + polar(scatter(middle * 3.0) * tau, 0.1) }
}

// A number from 0 to 1 that looks random, and is the same for this point in every frame.
fn scatter(point: Point) -> F64 {
  ((point.x * 12.9898 + point.y * 78.233).sin() * 43758.5453).floor_mod(1.0)
}
