// The dialog in which the player picks a grove.
import icons { Icon }
import ./commands
import ./double_clicks
import ./game
import ./modal { Modal }
import ./picture/species
import ./rules/canopy { Canopy }
import ./rules/journal { Place, StopIndex }
import ./rules/planting { Spread }
import ./rules/trail
import ./saving

fn close_and_visit(place: Place, click: PointerEvent) {
  commands.close_overlay()
  double_clicks.visit_by_click(place, click)
}

// A key that was held for the wind goes on repeating, and would press the button with the focus.
// Only this dialog opens with the focus on a button. How to play opens on its heading, where a held
// Space has to go on scrolling.
fn ignore_held_key(event: KeyEvent) {
  if event.repeat and event.key is " " | "Enter" { event.prevent_default() }
}

pub view Chooser() {
  <Modal class="chooser" aria-label="Choose a grove" on.keydown={ignore_held_key(event)}>
    <header>
      <h2>"The trail"</h2>
      <p>"{saving.notes.stops_solved()} of {trail.stops.size} solved"</p>
      <button class="ghost icon" aria-label="Close" on.click={commands.close_overlay()}>
        <Icon name={icons.x}/>
      </button>
    </header>
    <div class="stops">
      for index in 0..trail.stops.size { <StopButton index={index}/> }
    </div>
    <header><h2>"Off the trail"</h2><p>"New groves, without end"</p></header>
    <div class="wilds">
      for spread in Spread.all {
        <button
          aria-current={game.place == :wild(spread)}
          on.click={close_and_visit(:wild(spread), event)}
        >
          "{spread.title} "<small>"{spread.side}×{spread.side}"</small>
        </button>
      }
    </div>
  </Modal>
}

view StopButton(index: StopIndex) {
  live place = Place.trail(index)
  live was_solved = saving.notes.was_solved(@place)

  <button
    class="plain stop"
    class.solved={@was_solved}
    aria-label={if @was_solved { "{@place.title()}, solved" } else { @place.title() }}
    aria-current={game.place == @place}
    autofocus={game.place == @place}
    on.click={close_and_visit(@place, event)}
  >
    <Miniature canopy={saving.notes.trail_canopy(index)}/>
    if @was_solved { <span class="tick"><Icon name={icons.check}/></span> }
    <span>"{index + 1}. {@place.title()}"</span>
  </button>
}

view Miniature(canopy: Canopy) {
  <svg class="miniature" viewBox="-1 -1 {canopy.side + 1} {canopy.side + 1}" aria-hidden="true">
    for owner, crown in canopy.crowns key owner {
      kind = species.of(owner)
      <g fill="hsl({kind.hue} {kind.saturation}% {kind.lightness + 4.0}%)">
        for i, cell in crown.cells key i { <circle cx={cell.x} cy={cell.y} r="0.62"/> }
      </g>
    }
  </svg>
}
