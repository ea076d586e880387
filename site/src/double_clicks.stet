// Going to a grove puts something new under the pointer. So that the second half of a double click
// doesn't act on it, a press that's soon after that click and near it does nothing.
import browser
import ./game
import ./rules/journal { Place }

const soon_ms = 500.0
const near_pixels = 30.0

// Where in the window a click was, and when.
type Click { x: F64, y: F64, at_ms: F64 }

// The last one that went to a grove.
var first_click: Click? = none

// A press is judged as it begins, however long it's then held.
var is_press_ignored = false

pub fn visit_by_click(place: Place, click: PointerEvent) {
  // A key's click has no count, and no place in the window.
  if click.click_count > 0 {
    @first_click = Click { x: click.client_x, y: click.client_y, at_ms: click.time_stamp }
  }

  game.visit(place)
}

// A control that acts as soon as it's pressed has to ask this. One that waits for a click needn't.
pub fn ignores(press: PointerEvent) -> Bool {
  Click { x, y, at_ms } = @first_click else return false
  press.time_stamp - at_ms <= soon_ms
    and (press.client_x - x).hypot(press.client_y - y) <= near_pixels
}

// `Page` and `Modal` pass every press to this. A listener on the window would hear them all by
// itself, but its time stamps don't follow a test's clock.
pub fn judge(press: PointerEvent) {
  @is_press_ignored = ignores(press)

  // It would otherwise move the focus, or select a word.
  if @is_press_ignored { press.prevent_default() }
}

// These listeners hear each event before the page's handlers do.
pub fn stop_ignored_clicks() {
  window.on_pointerdown(_ => @is_press_ignored = false, capture: true)
  window.on_click(
    click => if @is_press_ignored and click.detail > 0 { click.stop_propagation() },
    capture: true,
  )
}
