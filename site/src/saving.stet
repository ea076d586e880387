// The save that's kept in the browser, which every tab shares.
import storage
import ./game
import ./rules/journal { Journal }

live saved = storage.slot(
  "shy-treetops",
  Journal(),
  from_text: Journal.read,
  on.outside_change: follow_other_tab(),
)

pub live notes = @saved.value

pub fn save_open_grove() {
  (here, shaded) = (game.place, game.canopy)
  @saved.change(it => it.note(here, shaded))
}

// If the page opened on a wild grove that had to be replanted, the next visit should find this one.
task save_replanted {
  if game.place is :wild(_) and @notes.canopy_at(game.place) is none { save_open_grove() }
}

// Another tab's change to any other grove is found when the player comes back to it.
fn follow_other_tab() {
  if @notes.canopy_at(game.place) is some(theirs) and theirs != game.canopy {
    game.open(game.place, theirs)
  }
}
