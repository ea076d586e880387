// The page in windows of every size. Zooming in makes a window that has fewer pixels.
import test_tabs { BoundingBox, css }
import ./player { Player, start }

with test_tabs

fn frame_of(you: Player) -> BoundingBox {
  canvas = you.tab.bounding_box(css("canvas"))
  (left, top) = you.pixel(-0.5, -0.5)
  across = canvas.width - 2.0 * left
  BoundingBox { x: canvas.x + left, y: canvas.y + top, width: across, height: across }
}

fn cell_width(you: Player) -> F64 { frame_of(you).width / F64(you.side) }

fn is_inside(box: BoundingBox, window: (Int, Int)) -> Bool {
  // Scrolling goes by whole pixels.
  box.x >= 0.0
    and box.y > -1.0
    and box.x + box.width <= F64(window.0)
    and box.y + box.height < F64(window.1) + 1.0
}

fn bring_frame_into_view(you: Player, window: (Int, Int)) {
  you.tab.hover(css("canvas"))
  frame = frame_of(you)
  you.tab.scroll_by(css("canvas"), 0.0, frame.y + (frame.height - F64(window.1)) / 2.0)
  expect (window, is_inside(frame_of(you), window)) == (window, true)

  // Pointing at a cell fails if anything is over it.
  last = you.side - 1
  for (x, y) in [(0, 0), (last, 0), (0, last), (last, last)] { you.point_at(x, y) }
}

test "zoomed in, First Light's cells stay large, and it can be solved and left" {
  set_time_limit(120s)
  (width, height, least) =
    each((853, 533, 80.0), (640, 400, 60.0), (427, 267, 40.0), (320, 200, 30.0))
  you = start()
  you.tab.resize(width, height)
  expect cell_width(you) >= least and not you.tab.overflows_horizontally(css("html"))
  bring_frame_into_view(you, (width, height))
  you.drag([(0, 2), (0, 0)])
  you.drag([(2, 1), (2, 0), (3, 0)])
  you.drag([(2, 3), (3, 3), (3, 2)])
  you.tap(1, 3)
  expect not you.tab.overflows_horizontally(css("html"))
  you.tab.click("Next grove")
  expect you.tab.texts(css("h2")) == ["Headwind"]
}
