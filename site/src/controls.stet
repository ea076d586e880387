import icons { Icon }
import ./commands { Action }
import ./game
import ./guidance
import ./wind { WindButton }

pub view Controls() {
  <div class="controls">
    <WindButton/>
    <div class="tools">
      <Tool does={:undo} disabled={not game.can_undo}><Icon name={icons.undo_2}/>"Undo"</Tool>
      <Tool does={:redo} disabled={not game.can_redo}><Icon name={icons.redo_2}/>"Redo"</Tool>
      <Tool does={:clear} disabled={game.canopy.is_bare()}><Icon name={icons.eraser}/>"Clear"</Tool>
      <Tool does={:room} aria-pressed={guidance.shows_room}><Icon name={icons.grip}/>"Room"</Tool>
      <Tool does={:hint} disabled={game.is_solved}><Icon name={icons.lightbulb}/>"Hint"</Tool>
    </div>
  </div>
}

pub view Tool(does: Action, children: view(), ...button) {
  <button on.click={commands.run(does)} ...>children()</button>
}
