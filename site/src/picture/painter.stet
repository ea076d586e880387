// Puts a frame of the picture together, and keeps the parts that needn't be painted each time.
import browser
import ./aids
import ./backdrop
import ./carrying
import ./crowns { Leafage }
import ./drawing { Pen, faded, new_sheet, placed }
import ./finale
import ./flags
import ./layout { Layout, middle_of }
import ./marks
import ./motion { Motion }
import ./overlaps
import ./scene { Scene }
import ./species { Species }
import ./trunks

pub type Painter {
  pen: Pen,
  cloud: HTMLCanvasElement,
  leafage: List<Leafage>,
  scenery: Scenery? = none,
}

// The two layers that change only with the size of the canvas or of the grove.
type Scenery { layout: Layout, pixel_ratio: F64, sky: Pen, forest: Pen }

pub fn Painter.new(pen: Pen) -> Painter {
  Painter { pen, cloud: backdrop.cloud(), leafage: Species.all.map(kind => Leafage(kind)) }
}

pub fn Painter.draw(edit self, shown: Scene, moving: Motion) {
  canvas = @pen.canvas
  layout = Layout {
    width: F64(canvas.client_width),
    height: F64(canvas.client_height),
    side: shown.canopy.side,
  }

  if layout.cell_pixels() <= 0.0 { return }
  scenery = @fit(layout, window.device_pixel_ratio)
  @draw_distance(scenery, shown, moving)

  // A solved grove loses its cells and numbers, but a gust brings them back for a look.
  marking = max(1.0 - moving.bloom, moving.gust)
  faded(@pen, marking, () => marks.draw_cells(@pen, shown.canopy.side))
  faded(@pen, moving.gust, () => backdrop.draw_gust(@pen, layout, moving.seconds))
  @draw_trees(layout, shown, moving)
  faded(@pen, moving.bloom, () => @draw_finale(layout, shown, moving))
  faded(@pen, marking, () => @draw_marks(shown, moving))
}

fn Painter.draw_distance(self, scenery: Scenery, shown: Scene, moving: Motion) {
  layout = scenery.layout
  (corner, extent) = (layout.corner(), layout.extent())
  @pen.draw_image(scenery.sky.canvas, corner.x, corner.y, extent.x, extent.y)
  backdrop.draw_clouds(@pen, layout, @cloud, moving.seconds)
  faded(@pen, moving.bloom, () => finale.draw_birds(@pen, layout, moving.seconds))

  // Until the grove is solved its trunks are faint and behind everything, so as to hide no cell.
  faded(@pen, 0.1 * (1.0 - moving.bloom), () => {
    for crown in shown.canopy.crowns { trunks.draw(@pen, layout, crown.tree, moving) }
  })

  @pen.draw_image(scenery.forest.canvas, corner.x, corner.y, extent.x, extent.y)
}

fn Painter.draw_finale(self, layout: Layout, shown: Scene, moving: Motion) {
  for owner, crown in shown.canopy.crowns {
    finale.draw_falling_leaf(@pen, layout, owner, crown, moving.seconds)
  }
}

// In a solved grove a trunk passes behind the other crowns, and comes out in front of its own.
fn Painter.draw_trees(self, layout: Layout, shown: Scene, moving: Motion) {
  faded(@pen, moving.bloom, () => {
    for crown in shown.canopy.crowns { trunks.draw(@pen, layout, crown.tree, moving) }
  })

  for owner, crown in shown.canopy.crowns {
    placed(@pen, moving.shift(crown.tree), 0.0, 1.0, () => {
      crowns.draw(@pen, @leafage[Int(species.of(owner))], moving, owner, crown.tree)
    })

    faded(@pen, moving.bloom, () => trunks.draw_over_crown(@pen, layout, crown, moving))
  }

  overlaps.draw(@pen, @leafage, shown.canopy, moving)
}

fn Painter.draw_marks(self, shown: Scene, moving: Motion) {
  flags.draw(@pen, shown, moving)
  faded(@pen, 1.0 - moving.gust, () => @draw_aids(shown, moving))
  for crown in shown.canopy.crowns {
    at = middle_of(crown.tree.trunk) + moving.shift(crown.tree)
    marks.draw_trunk(@pen, crown, at)
    marks.draw_tag(@pen, crown, at, shown.canopy.side)
  }
}

fn Painter.draw_aids(self, shown: Scene, moving: Motion) {
  if shown.cursor is some(cell) { marks.draw_cursor(@pen, middle_of(cell)) }
  if shown.reach is some(reach) { aids.draw_reach(@pen, reach) }
  if shown.hint is some(hint) { aids.draw_hint(@pen, hint, moving.seconds) }
  if shown.carry is some(carry) {
    carrying.draw(@pen, @leafage[Int(species.of(carry.owner))], carry)
  }
}

// Sizes the canvas to the screen's pixels, and returns scenery that fits it.
fn Painter.fit(edit self, layout: Layout, pixel_ratio: F64) -> Scenery {
  if @scenery is some(kept) and kept.layout == layout and kept.pixel_ratio == pixel_ratio {
    return kept
  }

  (width, height) = (layout.width * pixel_ratio, layout.height * pixel_ratio)
  (sky, forest) = (new_sheet(width, height), new_sheet(width, height))
  @pen.canvas.width = sky.canvas.width
  @pen.canvas.height = sky.canvas.height
  for pen in [@pen, sky, forest] {
    pen.scale(width.ceil() / layout.extent().x, height.ceil() / layout.extent().y)
    pen.translate(-layout.corner().x, -layout.corner().y)
  }

  backdrop.draw_sky(sky, layout)
  backdrop.draw_forest(forest, layout)
  painted = Scenery { layout, pixel_ratio, sky, forest }
  @scenery = painted
  painted
}
