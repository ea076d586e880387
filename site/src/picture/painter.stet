// Puts a frame of the picture together, and keeps the parts that needn't be painted each time.
import browser
import ../rules/canopy { Canopy }
import ./backdrop
import ./layout { Layout, middle_of }
import ./marks
import ./crowns { Leafage }
import ./motion { Motion }
import ./species { Species }
import ./drawing { Pen, new_sheet }

pub type Painter {
  pen: Pen,
  cloud: HTMLCanvasElement,
  leafage: List<Leafage>,
  forest: Forest? = none,
}

type Forest { layout: Layout, pixel_ratio: F64, picture: HTMLCanvasElement }

pub fn Painter.new(pen: Pen) -> Painter {
  Painter { pen, cloud: backdrop.cloud(), leafage: Species.all.map(kind => Leafage(kind)) }
}

pub fn Painter.draw(edit self, canopy: Canopy, moving: Motion) {
  canvas = @pen.canvas
  layout = Layout {
    width: F64(canvas.client_width),
    height: F64(canvas.client_height),
    side: canopy.side,
  }

  if layout.cell_pixels() <= 0.0 { return }
  forest = @fit(layout, window.device_pixel_ratio)

  backdrop.draw_sky(@pen, layout)
  backdrop.draw_clouds(@pen, layout, @cloud, moving.seconds)
  @pen.draw_image(
    forest,
    layout.corner().x,
    layout.corner().y,
    layout.extent().x,
    layout.extent().y,
  )
  marks.draw_cells(@pen, canopy.side)
  for owner, crown in canopy.crowns {
    crowns.draw(@pen, @leafage[Int(species.of(owner))], moving, owner, crown.tree)
  }

  for crown in canopy.crowns { marks.draw_trunk(@pen, crown, middle_of(crown.tree.trunk)) }
}

// Sizes the canvas to the screen's pixels, and returns a forest that fits it.
fn Painter.fit(edit self, layout: Layout, pixel_ratio: F64) -> HTMLCanvasElement {
  if @forest is some(forest) and forest.layout == layout and forest.pixel_ratio == pixel_ratio {
    return forest.picture
  }

  sheet = new_sheet(layout.width * pixel_ratio, layout.height * pixel_ratio)
  @pen.canvas.width = sheet.canvas.width
  @pen.canvas.height = sheet.canvas.height
  for pen in [@pen, sheet] {
    scale = layout.cell_pixels() * pixel_ratio
    pen.scale(scale, scale)
    pen.translate(-layout.corner().x, -layout.corner().y)
  }

  backdrop.draw_forest(sheet, layout)
  @forest = Forest { layout, pixel_ratio, picture: sheet.canvas }
  sheet.canvas
}
