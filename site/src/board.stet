// The canvas, and the pointer and the keys that shade it.
import browser
import ./double_clicks
import ./game
import ./guidance
import ./picture/layout { Layout }
import ./picture/motion { Motion }
import ./picture/painter { Painter }
import ./picture/scene { Scene }
import ./rules/grid { Cell, Direction }
import ./shading
import ./wind
import ./words

// The pointer that's shading. Any other, such as a second finger, is ignored meanwhile.
var pointer_id: Int? = none

// The cell that the keys have come to. There's none while the player uses a pointer.
var keyed_cell: Cell? = none
var has_focus = false

// Where the cursor starts, and where it goes if a smaller grove lacks its cell.
live home = game.canopy.crowns[game.chosen else 0].tree.trunk
live position = @keyed_cell.map(cell => if cell.is_within(game.canopy.side) { cell } else { @home })

// It shows just where Enter would act.
live cursor = if @has_focus { @position } else { none }

live shown = Scene {
  canopy: game.canopy,
  warnings: game.current_warnings,
  is_windy: wind.is_blowing,
  is_solved: game.is_solved,
  hint: guidance.hint,
  reach: guidance.reach,
  carry: shading.carry,
  cursor: @cursor,
}

// The browser wipes every canvas if its graphics are reset, including those that a Painter keeps.
var was_wiped = false

fn animate(canvas: HTMLCanvasElement) {
  pen = canvas.get_context("2d") else return
  canvas.on_contextrestored(_ => @was_wiped = true)
  var artist = Painter(pen), moving = Motion {}
  var last_frame = await Window.next_frame()
  loop {
    now = await Window.next_frame()
    is_reduced = Window.matches_media("(prefers-reduced-motion: reduce)")
    moving.advance(@shown, (now - last_frame) / 1000.0, is_reduced)
    last_frame = now
    if @was_wiped { (artist, @was_wiped) = (Painter(pen), false) }
    artist.draw(@shown, moving)
  }
}

fn cell_under(event: PointerEvent) -> Cell {
  Layout { width: event.width, height: event.height, side: game.canopy.side }.cell_at(
    event.x, event.y,
  )
}

fn pointer_down(event: PointerEvent) {
  if event.button != 0 or double_clicks.ignores(event) { return }
  if shading.is_under_way and @pointer_id != event.id { return }
  @pointer_id = event.id
  @keyed_cell = none
  shading.press(cell_under(event))
}

fn pointer_move(event: PointerEvent) {
  if @pointer_id == event.id { shading.drag(cell_under(event)) }
}

fn pointer_end(event: PointerEvent, is_canceled: Bool = false) {
  if @pointer_id != event.id { return }
  @pointer_id = none
  if is_canceled { shading.cancel() } else { shading.finish() }
}

table arrow_key(key: Str) -> Direction? {
  "ArrowUp"    => :up
  "ArrowRight" => :right
  "ArrowDown"  => :down
  "ArrowLeft"  => :left
  else         => none
}

// The arrows work wherever the focus is, and bring it to the canvas so that Enter will too.
pub fn move_cursor(event: KeyEvent) {
  direction = arrow_key(event.key) else return
  if event.alt or event.ctrl or event.meta { return }
  event.prevent_default()
  Window.focus("board")
  from = @position else {
    @keyed_cell = @home
    return
  }

  to = from.step(direction)
  if not to.is_within(game.canopy.side) { return }
  @keyed_cell = to
  if event.shift { key_stroke(from, to) }
}

fn key_stroke(from: Cell, to: Cell) {
  shading.press(from)
  shading.drag(to)
  shading.finish()
}

pub view Board() {
  <canvas
    id="board"
    role="application"
    tabindex="0"
    aria-label="The canopy. Move with the arrow keys, and press Enter to grow or prune."
    on.mount={await animate(element)}
    on.pointerdown={pointer_down(event)}
    on.pointermove={pointer_move(event)}
    on.pointerup={pointer_end(event)}
    on.pointercancel={pointer_end(event, is_canceled: true)}
    on.contextmenu.prevent={}
    on.focus={@has_focus = true}
    on.blur={@has_focus = false}
    on.keyup={if event.key == "Tab" and @keyed_cell is none { @keyed_cell = @home }}
    on.keydown.enter={if @cursor is some(cell) and not event.repeat { key_stroke(cell, cell) }}
  ></canvas>
  <p id="cursor" class="sr-only" aria-live="polite">
    if @cursor is some(cell) { {words.describe(game.canopy, cell, guidance.reach)} }
  </p>
}
