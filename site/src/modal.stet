// The frame of each of the page's dialogs.
import widgets/dialog { Dialog }
import ./commands
import ./double_clicks

// A press never leaves a dialog, so the page's own handler wouldn't hear it.
pub view Modal(children: view(), ...dialog) {
  <Dialog on.close={commands.close_overlay()} on.pointerdown={double_clicks.judge(event)} ...>
    children()
  </Dialog>
}
