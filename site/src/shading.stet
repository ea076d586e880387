// The stroke that's under way, from its press until it's finished or canceled. Finishing it may
// prune or move a leaf. Canceling it does neither, and what it has grown stays.
import ./game
import ./rules/grid { Cell }
import ./rules/stroke { Stroke }
import ./wind
import ./words

var stroke: Stroke? = none

// Why the last press or move did nothing.
pub var refusal: Text? = none

pub live is_under_way = @stroke is not none
pub live carry = @stroke?.carry()

// In a gust no crown is where it rests, so a press would seem to miss. While shading is paused no
// stroke begins, and one that's dragged or let go is canceled.
live is_paused = wind.is_blowing or game.is_solved

// A gust can also come and go while the pointer is still, so that nothing asks `is_paused`. A tap
// or a growing drag goes on after that, but a move mustn't, so this task hears each gust begin.
task end_move_at_gust {
  run while wind.is_blowing

  if edit @stroke is some(held) { held.rule_out_move() }
}

pub fn press(cell: Cell) {
  if @is_paused or not cell.is_within(game.canopy.side) { return }
  game.settle()
  var next = game.canopy
  @stroke = Stroke.begin(edit next, game.chosen, cell)
  if @stroke is some(stroke) {
    game.choose_tree(stroke.owner)
  } else {
    @refusal = words.refusal(next, cell)
  }

  game.shade(next)
}

pub fn drag(cell: Cell) {
  if @is_paused { cancel() }
  var held = @stroke else return
  var next = game.canopy
  held.drag(edit next, cell)
  @stroke = held
  game.shade(next)
}

pub fn finish() {
  if @is_paused { cancel() }
  held = @stroke.take() else return
  var next = game.canopy
  if not held.finish(edit next) { @refusal = words.refused_move(held.owner) }
  game.shade(next)
}

pub fn cancel() { @stroke = none }

// Cancels any stroke, and forgets why the last one was refused.
pub fn reset() {
  cancel()
  @refusal = none
}
