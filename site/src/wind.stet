// The preview of the wind, which lasts for as long as a key or the button is held.
import icons { Icon }
import ./double_clicks

pub type Hold = space | enter | pointer(id: Int)

var holds = Set<Hold>()

pub live is_blowing = not @holds.is_empty()

pub fn hold(by: Hold) { @holds.add(by) }

pub fn release(by: Hold) { @holds.swap_remove(by) }

pub fn stop() { @holds = Set<Hold>() }

pub view WindButton() {
  // With a handler for moves, the button hears the release wherever the pointer has slid to.
  <button
    class="wind"
    aria-pressed={@is_blowing}
    on.pointerdown={
      if event.button == 0 and not double_clicks.ignores(event) { hold(:pointer(event.id)) }
    }
    on.pointermove={}
    on.pointerup={release(:pointer(event.id))}
    on.pointercancel={release(:pointer(event.id))}
    on.contextmenu.prevent={}
    on.keydown.enter={hold(:enter)}
    on.keyup={if event.key == "Enter" { release(:enter) }}
    on.blur={release(:enter)}
  >
    <Icon name={icons.wind}/>
    "Hold for wind"
    <kbd aria-hidden="true">"Space"</kbd>
  </button>
}
