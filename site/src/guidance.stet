// The help that a player can ask for: Room, which stays on, and a hint, which the next step ends.
import ./game
import ./rules/hints { Hint }
import ./rules/reach { Reach }

pub var shows_room = false
pub var hint: Hint? = none

live first_unfinished = game.canopy.crowns.find_where(crown => not crown.is_full())

// The tree that Room is about.
live room_owner = if @shows_room and @first_unfinished is some(first) {
  some(game.chosen else first)
} else {
  none
}

// Room has a tree to show exactly when it's on, and there's a crown to finish.
tested claim (@room_owner is not none)
  == (@shows_room and game.canopy.crowns.any(crown => crown.missing() > 0))

// A hint takes Room's place.
pub live reach: Reach? = match @hint {
  some(given) => Reach.for_hint(game.canopy, given)
  none => @room_owner.map(owner => Reach.for_room(game.canopy, owner))
}

pub fn toggle_room() {
  game.settle()
  @shows_room = not @shows_room

  // A full crown has no room, and the button would seem to have done nothing.
  if game.chosen is some(owner) and not game.canopy.crowns[owner].is_full() { return }
  game.choose_tree(@first_unfinished)
}

pub fn give_hint() {
  game.settle()
  @hint = hints.next(game.canopy)
  if @hint is some(hint) { game.choose_tree(hint.leaf().owner) }
}

pub fn forget_hint() { @hint = none }
