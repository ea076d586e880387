// What the buttons do, and the keys that work anywhere on the page.
import widgets/shortcuts { Command }
import ./board
import ./game
import ./guidance
import ./interruptions
import ./wind

pub type Action = undo | redo | clear | hint | room | groves | help

pub type Overlay = groves | help

pub var overlay: Overlay? = none

var listener = shortcuts.Listener()

pub const all: List<Command<Action>> = [
  Command { id: :undo, label: "Undo", keys: "mod+z" },
  Command { id: :redo, label: "Redo", keys: "mod+shift+z" },
  Command { id: :hint, label: "Hint", keys: "h" },
  Command { id: :room, label: "Show where a tree has room", keys: "r" },
  Command { id: :groves, label: "Choose a grove", keys: "g" },
  Command { id: :help, label: "How to play", keys: "?" },
]

pub fn run(action: Action) {
  match action {
    :undo => game.undo_step()
    :redo => game.redo_step()
    :clear => game.clear()
    :hint => guidance.give_hint()
    :room => guidance.toggle_room()
    :groves => show(:groves)
    :help => show(:help)
  }
}

fn show(which: Overlay) {
  interruptions.drop_all()
  @overlay = which
}

pub fn close_overlay() { @overlay = none }

// Space is the wind's even while a button has the focus, or else it would press whichever one was
// clicked last. Enter still presses a button.
pub fn key_down(event: KeyEvent) {
  if event.key == " " {
    event.prevent_default()
    wind.hold(:space)
  } else if @listener.press(event, all) is some(action) {
    run(action)
  } else {
    board.move_cursor(event)
  }
}

pub fn key_up(event: KeyEvent) {
  if event.key == " " and wind.is_blowing {
    event.prevent_default()
    wind.release(:space)
  }
}
