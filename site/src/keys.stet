// The keys that work anywhere on the page.
import ./wind

// Space is the wind's even while a button has the focus, or else it would press whichever one was
// clicked last. Enter still presses a button.
pub fn down(event: KeyEvent) {
  if event.key == " " {
    event.prevent_default()
    wind.hold(:key)
  }
}

pub fn up(event: KeyEvent) {
  if event.key == " " and wind.is_blowing {
    event.prevent_default()
    wind.release(:key)
  }
}
