// The canvas, and the pointer on it.
import browser
import ./game
import ./wind
import ./picture/scene { Scene }
import ./picture/layout { Layout }
import ./picture/motion { Motion }
import ./picture/painter { Painter }
import ./rules/grid { Cell }

// The pointer that's shading. Any other, such as a second finger, is ignored meanwhile.
var pointer_id: Int? = none

live shown = Scene {
  canopy: game.canopy,
  warnings: game.current_warnings,
  is_windy: wind.is_blowing,
  is_solved: game.is_solved,
  hint: game.hint,
  room: game.room,
}

fn animate(canvas: HTMLCanvasElement) {
  pen = canvas.get_context("2d") else return
  var artist = Painter(pen), moving = Motion {}
  var last_frame = await Window.next_frame()
  loop {
    now = await Window.next_frame()
    is_reduced = Window.matches_media("(prefers-reduced-motion: reduce)")
    moving.advance(@shown, (now - last_frame) / 1000.0, is_reduced)
    last_frame = now
    artist.draw(@shown, moving)
  }
}

fn cell_under(event: PointerEvent) -> Cell {
  Layout { width: event.width, height: event.height, side: game.canopy.side }.cell_at(
    event.x, event.y,
  )
}

fn pointer_down(event: PointerEvent) {
  if event.button != 0 or (@pointer_id is some(id) and id != event.id) { return }
  @pointer_id = event.id
  game.press(cell_under(event))
}

fn pointer_move(event: PointerEvent) {
  if @pointer_id == event.id { game.drag(cell_under(event)) }
}

fn pointer_end(event: PointerEvent, is_canceled: Bool = false) {
  if @pointer_id != event.id { return }
  @pointer_id = none
  if is_canceled { game.let_go() } else { game.release() }
}

pub view Board() {
  <canvas
    id="board"
    role="img"
    aria-label="The canopy"
    on.mount={await animate(element)}
    on.pointerdown={pointer_down(event)}
    on.pointermove={pointer_move(event)}
    on.pointerup={pointer_end(event)}
    on.pointercancel={pointer_end(event, is_canceled: true)}
  ></canvas>
}
