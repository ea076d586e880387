# Shy Treetops

A puzzle about crown shyness. You're looking up from a forest floor at trunks that each have a
number and an arrow. Shade a crown of that many cells around each one, leaving sky between
neighbors, both in still air and when a gust moves every crown one cell along its arrow.

There's a trail of 18 groves, and new ones are planted on demand in four sizes. Your shading is
saved in the browser.

    stet run --watch    # serves it at http://127.0.0.1:8080
    stet test --scripts
    stet prove

It's written in Stet, whose pages are experimental. It has been tried only in Chromium.

## How to play

| To | Pointer | Keys |
|-|-|-|
| Grow a crown | Drag from it, or tap beside it | Arrows and Enter, or Shift and an arrow |
| Prune a leaf, and any that hang from it | Tap it | Enter |
| Move a leaf of a full crown | Drag it to sky beside the crown | Shift and an arrow |
| Preview the wind | Hold the wind button | Hold Space |
| See the cells that a tree can still reach, and those that the wind bars | Room, and touch an unfinished tree's trunk | R |
| Find a wrong leaf, or the next step and its reason | Hint | H |
| Undo and redo | The buttons | Ctrl+Z, Ctrl+Shift+Z |
| Replace a wild grove | Plant another | Tab to it, and Enter |

The brief leaves these open, so the page decides them:

- A crown's number counts its trunk. Crowns may meet at a corner.
- A gust may carry a crown out of the frame. Only where the crowns land counts, and not what they
  pass on the way.
- You can shade a collision, and are warned of it. You can't shade a cell that another crown has.
- Shading pauses while the wind blows, and once a grove is solved. Undo and Clear still work.
- If the chosen tree is full, Room says to touch an unfinished tree's trunk, since a tap on a leaf
  still prunes. While every crown is full, the news is just what it is with Room off, and Room stays
  on.
- Each grove of the trail, and each size of wild grove, has its own Undo and Redo, which last until
  a reload, however many steps they have. They act on the open grove alone, and going to another
  isn't a step. What you've undone comes back by Redo, until you take a new step in that grove.
- A press within half a second and 30 pixels of choosing a grove does nothing, whatever lies under
  it and however long it's held. So a double click or a double tap opens a grove as you left it.
  Any other press, and every key, works at once. Choosing is a click or a tap on a grove in Groves,
  on Next grove or on Leave the trail.
- If another tab leaves a grove different from how this one left it, that grove's Undo and Redo go.
  The open grove is compared at once, and any other when you come back to it. The same leaves grown
  in another order count as different.
- Plant another is offered in every wild grove, and never on the trail. It plants and saves a
  different grove of the same size. That's one step, so Undo brings back the old grove with its
  shading. No hint, refusal, chosen tree or picture carries over from one to the other.
- Neither Clear nor Plant another asks first. Undo, Redo and Plant another never take away a tick.
- Outside the dialogs, Space always means wind, so press a button with Enter.
- A saved grove is set aside if it isn't the trail's, or isn't a fair wild grove of its size. The
  page then opens the trail's grove bare, or plants a new wild one, and keeps the rest of the save,
  with its ticks. If another tab saves such a grove, this one goes on as it was.
- A value in a save that can't be read costs only the grove, shading or tick that it's in. If it's
  the player's place, the page opens at the first grove. A save that isn't JSON, or has no table of
  groves, is lost whole.
- A browser that's killed may lose its last minute of shading.
- A tick belongs to a grove's name, so a trail grove that's ever redrawn gets a new name.
- A saved wild grove is kept, however easy, and even if it has no decoy.

Moving a leaf:

- Press a leaf of a full crown, drag, and let go on sky beside that crown. The leaf moves there, the
  others stay, and no cell on the way is shaded. Until you let go, the shading is unchanged.
- A move is one step, and is saved. It may cause a collision, end one, or solve the grove. It never
  changes how many cells a crown has.
- The crown has to be in one piece afterward. So a leaf that others hang from can only go where it
  joins them up again, and no leaf can go to a cell that's beside its own old place alone.
- If the leaf can't go where you let go, nothing changes, and the news says so.
- If you bring it back to its own cell, or the wind, a dialog or the window's loss of focus
  interrupts you, nothing changes and there's no refusal. Even the briefest gust ends a move.
- Shift with an arrow is a drag of one cell, and the cursor goes on whether or not the leaf can. At
  the frame's edge the cursor stays, so there's no drag and no refusal.
- A tap still prunes. A drag from a trunk, from sky, or from a crown that's unfinished at the press
  only grows, even if it fills the crown on the way.

The wind matters in every grove but the first:

- A *decoy* is a shading in which every crown has its number of cells, with no collision in calm
  and at least one in wind. Every trail grove but First Light has one, and so does every newly
  planted grove. Planting takes under a second.
- A frame's groves get harder along the trail, in how often one tree has to yield to another. Each
  larger frame starts gently again.
- When your shading is a decoy, the news says so above the warnings, in place of Room's sentence. A
  hint or a refusal takes its place.
- A cell is *barred* to a tree if Room would offer it were there no wind, but a leaf there would
  collide in wind with another crown as it's now shaded. A cell that's only cut off by barred ones
  isn't barred, and a full crown has none. You can still shade one, and are warned.
- While Room or a hint to grow shows a tree, its barred cells have a wind mark, and the sentence
  counts them. The cursor's description says that the tree can reach a dotted cell, or which tree
  it would hit from a barred one, the first in the tally if there are several. A hint to prune
  hides Room, and so its marks too. The marks aren't saved, and aren't steps.

In the picture:

- An unfinished trunk has a dark tag, such as −2, for the cells that it lacks.
- Once a move has left its first cell, the carried leaf has a white ring. A line leads from there to
  the cell that it's over, which has a white square and a tuft of its leaves.
- Where crowns overlap in a gust, their leaves take turns round the cell.
- A warning's label never covers a trunk's number, arrow or tag. If there's room, it also keeps off
  other labels, wind marks and overlaps.
- No trunk hides another tree's crown. In a solved grove it passes behind them.

In a small window, or zoomed in:

- In a window of 1280×800, a cell of First Light is at least 120 screen pixels wide at every zoom
  from 100% to 400%. The panel beside the picture narrows to allow that, and in a page under 568
  pixels wide it goes above and below.
- In any window from 320×200 up, you can bring the whole frame into view with nothing over it, and
  reach every button. You may have to scroll up and down, but never sideways.
- In a sideways window from 568×320 up, a solved grove's Next grove, Leave the trail or Plant another
  is wholly in view, however the page is scrolled. It may cover the grove's advice until you scroll.
  Solving doesn't move the picture.

Limits:

- A press on a leaf stays a tap through a gust only if the pointer doesn't stir while the wind blows.
  Only a move is ended by the briefest gust.
- The second click of a double click that closes a dialog can reach what's under it.
- At 568×320, as little as one line of news shows until you scroll.
- A hint's cross is always right, but seeing why may take several trees' yielding.
- Each click of Plant another plants, and is its own step.
- If the news is scrolled down, a hint's sentence may be above what's in view.
- The wind needs a held press or key, the letter keys need a Latin layout, and forced colors hide the
  tally's swatches.
- A touch that Room or a hint asks for has to wait until you let go of the wind, as any press does.

## The rules that it keeps

**Proved.** The proofs are about the puzzle's rules, and not the page around them. It's only tested
that your presses and keys reach those rules, that the page shows and saves their answers, and that
nothing panics or runs forever.

Crowns and collisions:

- A grove starts with only its trunks, each on its own cell.
- A crown always holds its trunk, is joined side to side, and has no more cells than its number.
  No cell counts twice.
- In still air, every crown is inside the frame, and no two have a cell in common.
- A collision is found exactly when two different crowns overlap or share a side, in calm or after
  each has moved one cell along its arrow.
- Two crowns get one warning for each weather in which they collide, and no other. It counts as an
  overlap exactly when they have a cell in common in that weather.
- A grove is solved exactly when every crown has its number of cells, and there's no collision in
  either weather.
- A shading is taken for a decoy exactly when it is one, and a solution never is.

Shading, when it isn't paused or interrupted:

- A crown can take a cell exactly when it isn't full, and the cell is sky beside it, in the frame.
- A press is refused only if no crown has that cell or can take it. If the chosen tree can take it,
  that's the one that grows. A tap never prunes the leaf that it has just grown.
- A tap on a trunk picks that trunk's tree, and changes no shading.
- Pruning drops the cut leaf and those that hung on by it alone, and keeps all the rest.
- Until you let go, a drag can only add leaves, to one crown, and never to a full one. Letting go of
  a drag changes no crown's count of cells.
- Pressing a leaf picks it up exactly when its crown was already full. If you bring it back to its
  own cell, nothing changes and there's no refusal.
- If you let it go on another cell, it moves exactly when that cell is sky in the frame, and the
  crown stays in one piece. Otherwise it's refused, and nothing changes.
- A move changes the place of one leaf, keeps all the rest, and never changes how many cells a crown
  has.
- Growing, pruning or moving a leaf changes no other crown, and no trunk's place, number or arrow.

Room, wind marks and hints:

- Room, hints and planting go by the same rule for collisions as the warnings do. For planting, the
  proof supposes that the crowns it tries are in the frame.
- Room offers no cell that would collide, and misses none that the crown could grow to without a new
  collision.
- A barred cell is sky in the frame, where a leaf would be clear in calm and collide in wind. None
  is left out that the crown could grow to in calm, and a full crown has none.
- While no leaf is wrong, no tree is barred from a cell that it has in the solution.
- A leaf on a barred cell would hit some tree in wind, and the one that's named is the first such
  tree in the tally.
- Each step of the page's reasoning holds in every solution, so a grove that it finishes has exactly
  one.
- A hint only picks a leaf to prune that isn't in the solution, or a cell to grow that is. It never
  picks a trunk to prune, a cell that the crown can't take, or any cell to grow while a leaf is
  wrong.
- A hint's sentence gives a row and a column, counted from 1 at the top left. It's only tested that
  the sentence and the ring are about the very cell and tree that the hint picked.

Undo and saving:

- If you take a step, visit another grove, press Undo there and come back, Undo brings back just
  what was there before the step, and Redo what was there after it. That's proved for a step of one
  change, such as a tap, a move or Clear. A drag that grows several cells, and longer runs of steps,
  are only tested.
- A step, Undo and Redo leave the same grove open, and change no other grove's shading or steps.
- Coming back to a grove that's as you left it keeps every grove's Undo and Redo. If another tab has
  changed it, that grove alone loses them.
- The page's record of your play gives back every leaf that was put in it, unless the grove is set
  aside. Recording one grove changes no other. Keeping that record in the browser is only tested.
- Only a solution earns a tick, and no later shading takes it away.

**Checked as the page runs.** A grove that fails one of these checks is thrown away. It's proved that
the checks are right, and that neither planting nor reading a save skips them. That any grove passes
them is only tested.

- A wild grove has the right size and exactly one solution, whether it's planted or read from a save.
- A trail grove that's read from a save is the trail's own.
- A newly planted grove differs from the one that planting was asked to replace.
- A newly planted grove has a decoy. The search for one gives up after 1,000 tries, and is tested
  against an exhaustive search of small groves.

Planting also panics if it puts two trunks on a cell, or one outside the frame.

**Only tested:**

- Reasoning finishes all 18 groves of the trail, so by the proof each has one solution. An
  exhaustive search agrees, for those and for 48 planted ones.
- Every trail grove but First Light has a decoy, by a check that shares no code with the page's.
  The trail's order of difficulty, and what a redrawn grove's advice says of its trees.
- An old save keeps all but the redrawn groves' shading and ticks, and keeps a wild grove that has
  no decoy.
- There's always a hint until the grove is solved. That's tried from muddled starts on the trail
  and in 48 wild groves, and through the canvas in one.
- Every cell in Room, and every barred one, is near enough to reach, which is compared with a plain
  search. A hint's reason, with its dots and crosses.
- Which tree's wind marks show, where they're drawn, and what the news and the cursor say of them
  and of a decoy. The trail's longest hint fits on a phone.
- Tags, overlapping crowns and Heartwood's trunks are read back from the canvas. Labels are checked
  against the trunks in muddled trail groves, in calm, in wind and on the way.
- A hint's ring is drawn on the cell that its sentence names, and a grove can be solved by ear.
- Each change goes into the record of your play, no two groves share a name there, and the record
  comes back from the browser's storage as it was.
- After each event of a page test, the grove in play is one that belongs in its place, and Room, if
  it's on, has a tree to show exactly when a crown is unfinished. Doing what Room's sentence says
  shows a tree's room, and changes no shading.
- Longer runs of steps, Undo, Redo and visits agree with a plain model, and Undo reaches back 5,000
  steps. Hearing of another tab's change, and passing it on to those rules.
- Where Plant another shows, that it asks for a grove unlike the open one, that it's one step and is
  saved, and that nothing lingers after it.
- Damage to a saved place, grove, shading or tick leaves the rest of the save as it was.
- All that's drawn and said, including a warning's sentence, the wind's preview and the final sway.
  The page tests read pixels back from the canvas. A script in site/test, which needs Python, checks
  that the picture comes back after the browser's graphics are reset.
- The pointer, touch, keys and Undo, including when shading pauses, which crown is the chosen one,
  and which cells a drag fills.
- That a move is one step and is saved, so that the proofs of Undo, Redo and saving apply to it.
  Its refusal's sentence, its picture, and that an interruption ends it.
- A cell's size at each zoom, and that the frame and the buttons can be reached, in twenty windows.
  That the button that leads on is in view in sideways ones, and that solving moves no picture.
- That a press just after choosing a grove does nothing, and that other presses and keys work.
- Letting go of the wind and the pointer when the window loses the focus or a dialog opens.

**Only measured:** planting's time, and how hard its groves are on average. In the built page, 2,000
Wildwoods took a median of 58 ms each, and 552 ms at most. It's a random search, with no fixed bound,
and on a slow device it can take over a second.

## The code

In site/src, rules/ has the puzzle, with no vars or views, and picture/ draws the canvas. game.stet
has the state of play, and the files beside it have the views. The claims are beside the code in
rules/, and their longer lemmas are in rules/proofs/.

Of Stet's own parts, it uses the look, icons, dialog, shortcuts and extra/undo. It leaves out toasts,
since a warning has to stay for as long as its collision does, and tooltips, since the buttons for
play all have labels. Space and the arrows don't go through shortcuts: that has no keys that are
held, and the arrows move a cursor and aren't commands. Moving a leaf doesn't use extra/sortable,
which puts a list's rows in order, or extra/gestures, which pans and zooms.
