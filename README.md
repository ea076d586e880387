# Shy Treetops

Shy Treetops is a puzzle about crown shyness. You're looking up from a forest floor at a *grove*: a
square frame of sky, with trunks that each have a number and an arrow. Your job is to shade a crown
around every trunk, so that neighbors leave sky between them, both in still air and in a gust.
There's a trail of 18 groves, and *wild* ones are planted on demand in four sizes. Your shading is
saved in the browser.

To start it, run this, and open http://127.0.0.1:8080.

    stet run --watch

It's written in Stet, whose pages are experimental, and it has been tried only in Chromium.

## How to play

A grove is solved when it keeps three rules. Every grove has just one solution.

1. Each crown is one piece, joined side to side, and has as many cells as its trunk's number. The
   trunk counts as one, and the others are its *leaves*.
2. In calm, no two crowns overlap or share a side. They may meet at a corner.
3. A gust moves every crown one cell along its own arrow, even out of the frame. Where they land,
   they still may not overlap or share a side. What they pass on the way doesn't count.

| To | With a pointer | With keys |
|-|-|-|
| Grow a crown | Drag from it, or tap beside it | Arrows and Enter, or Shift and an arrow |
| Prune a leaf, and any that hang from it | Tap it | Enter |
| Move a leaf of a full crown | Drag it to sky beside the crown | Shift and an arrow |
| Preview the wind | Hold the wind's button | Hold Space |
| See where a tree can still grow | Press Room, and touch an unfinished tree's trunk | R |
| Find a wrong leaf, or the next step and its reason | Press Hint | H |
| Undo and redo | Press Undo or Redo | Ctrl+Z, Ctrl+Shift+Z |
| Go to another grove | Press Groves | G |
| Replace a wild grove | Press Plant another | Tab to it, and Enter |

Next to the picture, the *tally* counts each tree's cells, and the *news* gives warnings and hints.

### An example: First Light

A new game opens on this one. Cells are given as (row, column), from 1 at the top left. The oak is
at (2, 3), the ginkgo at (3, 1) and the pine at (4, 3). All three sway the same way, so the wind
changes nothing here.

       1  2  3  4          1  2  3  4
    1  .  .  .  .       1  g  .  o  o
    2  .  .  3→ .       2  g  .  o  .
    3  3→ .  .  .       3  g  .  .  p
    4  .  .  4→ .       4  .  p  p  p

1. The pine needs three more cells. It can't have (3, 3) or (2, 4), which are beside the oak, nor
   (3, 2) or (4, 1), which are beside the ginkgo. That leaves it just three. Tap (4, 2), and then
   drag from its trunk through (4, 4) to (3, 4).
2. The ginkgo needs two more. Now (3, 2) and (4, 1) are beside the pine, and (2, 2) is beside the
   oak, so it has to go up. Drag from its trunk to (1, 1).
3. The oak needs two more, and only (1, 3) and (1, 4) are still clear of its neighbors. Drag from
   its trunk through (1, 3) to (1, 4).

The crowns begin to sway, and Next grove takes you to Headwind, where the arrows start to matter. If
you fill every crown there with no collision in calm, but at least one in wind, you've found what
this page calls a *decoy*.

## How far you can trust it

`stet prove` proves the claims, and `stet test --scripts` runs the tests, which need Chromium and
Python.

### What's proved

The proofs are about the puzzle's rules, and not the page around them. It's only tested that your
presses and keys reach those rules, that the page shows and saves their answers, and that nothing
panics or runs forever.

**Crowns.** A grove starts with only its trunks, each on its own cell. A crown always holds its
trunk, is joined side to side, counts no cell twice, and has no more cells than its number. In still
air, every crown is inside the frame, and no two have a cell in common.

**Collisions.** A collision is found exactly when two different crowns overlap or share a side, in
calm or after each has moved one cell along its arrow. Two crowns get one warning for each weather
in which they collide, and no other. It counts as an overlap exactly when they have a cell in common
in that weather. A grove is solved exactly when every crown has its number of cells, and there's no
collision in either weather. A shading is taken for a decoy exactly when it is one, and a solution
never is.

**Shading, when it isn't paused or interrupted.**

- A crown can take a cell exactly when it isn't full, and the cell is sky beside it, in the frame. A
  press is refused only if no crown has that cell or can take it. If the chosen tree can take it,
  that's the one that grows.
- A tap on a trunk picks that trunk's tree, and changes no shading. A tap never prunes the leaf that
  it has just grown. Pruning drops the cut leaf and those that hung on by it alone, and keeps the
  rest.
- Until you let go, a drag can only add leaves, to one crown, and never to a full one. Letting go of
  a drag changes no crown's count of cells.
- Dragging a leaf picks it up exactly when its crown was full at the press. If you bring it back to
  its own cell, nothing changes and there's no refusal. On another cell, it moves exactly when that
  cell is sky in the frame and the crown stays in one piece, and all the other leaves stay.
  Otherwise it's refused, and nothing changes.
- Growing, pruning or moving a leaf changes no other crown, and no trunk's place, number or arrow.

**Room and hints.**

- Room, hints and planting go by the same rule for collisions as the warnings do. For planting, the
  proof supposes that the crowns it tries are in the frame.
- Room offers no cell that would collide, and misses none that the crown could grow to without a new
  collision.
- A cell that's said to be barred by the wind is sky in the frame, where a leaf would be clear in
  calm and collide in wind. None is left out that the crown could grow to in calm, and a full crown
  has none. The tree that it's said to hit is the first in the tally that it would. While no leaf is
  wrong, no tree is barred from a cell that it has in the solution.
- Each step of the page's reasoning holds in every solution, so a grove that it finishes has exactly
  one.
- A hint only picks a leaf to prune that isn't in the solution, or a cell to grow that is. It never
  picks a trunk to prune, a cell that the crown can't take, or any cell to grow while a leaf is
  wrong.
- A hint's sentence gives a row and a column, counted from 1 at the top left. It's only tested that
  the sentence and the ring are about the very cell and tree that the hint picked.

**Undo and saving.**

- If you take a step, visit another grove, press Undo there and come back, Undo brings back just
  what was there before the step, and Redo what was there after it. That's proved for a step of one
  change, such as a tap, a move or Clear. A drag that grows several cells, and longer runs of steps,
  are only tested.
- A step, Undo and Redo leave the same grove open, and change no other grove's shading or steps.
  Coming back to a grove that's as you left it keeps every grove's Undo and Redo. If another tab has
  changed it, that grove alone loses them.
- The page's record of your play gives back every leaf that was put in it, unless the grove is set
  aside. Recording one grove changes no other. Only a solution earns a tick, and no later shading
  takes it away. Keeping that record in the browser is only tested.

### What's checked as the page runs

A wild grove must have the right size and exactly one solution, whether it's planted or read from a
save. A trail grove that's read from a save must be the trail's own. A newly planted grove must have
a decoy, and must differ from the one that planting was asked to replace.

A grove that fails one of these checks is thrown away. It's proved that the checks are right, and
that neither planting nor reading a save skips them. That any grove passes them is only tested. The
search for a decoy gives up after 1,000 tries, and is tested against an exhaustive search of small
groves. Planting also panics if it puts two trunks on a cell, or one outside the frame.

### What's only tested or measured

Nothing else in this file is proved. That includes all that's drawn and said, when shading pauses,
which tree is the chosen one, which cells a drag fills, and that each change is one step and is
saved. The page's tests work it by mouse, touch and keys, and read back its sentences, its save and
the pixels of its canvas. These checks go further than examples.

- **The groves.** Reasoning finishes all 18 groves of the trail, so by the proof each has one
  solution. An exhaustive search agrees, for those and for 48 planted ones. The trail's decoys are
  confirmed by a check that shares no code with the page's. Its order of difficulty is tested too,
  as is what a redrawn grove's advice says of its trees, and that no two groves share a name.
- **Room and hints.** A plain search confirms that every dotted or barred cell is near enough to
  reach. There's always a hint until the grove is solved, which is tried from muddled starts on the
  trail and in 48 wild groves. One grove is solved by tapping the hints' rings, and one by ear.
  Doing what Room's sentence says is found to show a tree's room, and to change no shading.
- **Undo and saves.** Long runs of steps, Undo, Redo and visits agree with a plain model, and Undo
  reaches back 5,000 steps. Each value of a save is damaged in turn, to see that the rest is kept.
  An old save keeps all but the redrawn groves' shading and ticks.
- **The picture.** Labels are checked against the trunks in muddled trail groves, in calm, in wind
  and on the way. A script in site/test checks that the picture comes back after the browser's
  graphics are reset.
- **Windows.** A cell's size is checked at every 5% of zoom, and that the frame and the buttons can
  be reached is checked in twenty windows. The trail's longest hint fits on a phone.
- **After each event of a page test,** the grove in play has to belong in its place. Room has to
  have a tree to show exactly when it's on and a crown is unfinished.

Planting's time, and how hard its groves are on average, are only measured. It's meant to take under
a second. In the built page, 2,000 Wildwoods took a median of 58 ms each, and 552 ms at most. But
it's a random search with no fixed bound, and on a slow device it can take over a second.

## The finer rules

### Growing and pruning

You can shade a collision, and are warned of it, but you can't shade a cell that another crown has.
A drag from a trunk, from sky, or from a crown that's unfinished at the press only grows, even if it
fills the crown on the way. Shading pauses while the wind blows, and once a grove is solved, though
Undo and Clear still work.

When your shading is a decoy, the news says so above the warnings, in place of Room's sentence. A
hint or a refusal takes its place.

### Moving a leaf

Press a leaf of a full crown, drag, and let go on sky beside that crown. The leaf moves there, the
others stay, and no cell on the way is shaded. Until you let go, the shading is unchanged, and a tap
still prunes. A move is one step, and is saved. It may cause a collision, end one, or solve the
grove.

The crown has to be in one piece afterward. So a leaf that others hang from can only go where it
joins them up again, and no leaf can go to a cell that's beside its own old place alone. If the leaf
can't go where you let go, nothing changes, and the news says so. To change your mind, bring it back
to its own cell.

### When a press is interrupted

A press is canceled if a dialog opens, if the window loses the focus, or if the pointer stirs or is
let go while the wind blows. What it has grown stays, it prunes and moves nothing, and there's no
refusal. So a press on a leaf stays a tap through a gust only if the pointer doesn't stir while the
wind blows, and a growing drag goes on by the same rule. A move is ended by even the briefest gust,
however still the pointer is.

### Keys

Outside the dialogs, Space always means wind, so press a button with Enter. Shift with an arrow is a
drag of one cell, and the cursor goes on whether or not a leaf can. At the frame's edge the cursor
stays, so there's no drag and no refusal.

The wind needs a held press or key, and the letter keys need a Latin layout.

### Room, wind marks and hints

Room dots the cells that the chosen tree can reach. If that tree is full, Room says to touch an
unfinished tree's trunk, since a tap on a leaf would prune it. While every crown is full, the news
is just what it is with Room off, and Room stays on. Room's sentence and a hint's stay while you
hold the wind, though the touch that they ask for has to wait until you let go.

A cell is *barred* to a tree if Room would offer it were there no wind, but a leaf there would
collide in wind with another crown as it's now shaded. A cell that's only cut off by barred ones
isn't barred. You can still shade a barred cell, and are warned.

While Room or a hint to grow shows a tree, its barred cells have a wind mark, and the sentence
counts them. The cursor's description says that the tree can reach a dotted cell, or which tree it
would hit from a barred one. A hint to prune hides Room, and so its marks too. The marks aren't
saved, and aren't steps.

A hint's cross is always right, but seeing why may take several trees' yielding. If the news is
scrolled down, a hint's sentence may be above what's in view.

### Undo, Redo and Clear

Each grove of the trail, and each size of wild grove, has its own Undo and Redo, which last until a
reload, however many steps they have. They act on the open grove alone, and going to another isn't a
step. What you've undone comes back by Redo, until you take a new step in that grove. Clear doesn't
ask first.

### The trail and the wild groves

The wind matters in every grove but the first: every trail grove but First Light has a decoy, and so
does every newly planted one. A frame's groves get harder along the trail, in how often one tree has
to yield to another, and each larger frame starts gently again.

A solved grove gets a tick, which Undo, Redo and Plant another never take away. A tick belongs to a
grove's name, so a trail grove that's ever redrawn gets a new name.

Plant another is offered in every wild grove, and never on the trail. Without asking first, it
plants and saves a different grove of the same size. Each click plants, and is its own step, so Undo
brings back the grove before it with its shading. No hint, refusal, chosen tree or picture carries
over from one to the other.

### Double clicks

A press within half a second and 30 pixels of choosing a grove does nothing, whatever lies under it
and however long it's held. So a double click or a double tap opens a grove as you left it. Choosing
is a click or a tap on a grove in Groves, on Next grove or on Leave the trail. Any other press, and
every key, works at once. So the second click of a double click that closes a dialog in any other
way can reach what's under it.

### Saves and other tabs

If another tab leaves a grove different from how this one left it, that grove's Undo and Redo go.
The open grove is compared at once, and any other when you come back to it. The same leaves grown in
another order count as different.

A saved grove is set aside if it isn't the trail's, or isn't a fair wild grove of its size. The page
then opens the trail's grove bare, or plants a new wild one, and keeps the rest of the save, with
its ticks. If another tab saves such a grove, this one goes on as it was. A fair wild grove is kept
however easy it is, and even if it has no decoy.

A value in a save that can't be read costs only the grove, shading or tick that it's in. If it's the
player's place, the page opens at the first grove. A save that isn't JSON, or has no table of
groves, is lost whole. A browser that's killed may lose its last minute of shading.

### The picture

- An unfinished trunk has a dark tag, such as −2, for the cells that it lacks.
- Once a move has left its first cell, the carried leaf has a white ring. A line leads from there to
  the cell that it's over, which has a white square and a tuft of its leaves.
- Where crowns overlap in a gust, their leaves take turns round the cell.
- A warning's label never covers a trunk's number, arrow or tag. If there's room, it also keeps off
  other labels, wind marks and overlaps.
- No trunk hides another tree's crown. In a solved grove it passes behind them.
- Forced colors hide the tally's swatches, which match each tree's name to its color.

### Small windows and zoom

In a window of 1280×800, a cell of First Light is at least 120 screen pixels wide at every zoom from
100% to 400%. The panel beside the picture narrows to allow that, and in a page under 568 pixels
wide it goes above and below.

In any window from 320×200 up, you can bring the whole frame into view with nothing over it, and
reach every button. You may have to scroll up and down, but never sideways. At 568×320, as little as
one line of news shows until you scroll.

In a sideways window from 568×320 up, the button that leads on from a solved grove is wholly in
view, however the page is scrolled. It may cover the grove's advice until you scroll. Solving
doesn't move the picture.

## The code

The styles are in site/style.css, which ends with the page's three layouts. The rest is in site/src.

| Where | What it has |
|-|-|
| rules/ | The puzzle, with no vars or views. Its claims and tests are beside the code, and its longer lemmas are in rules/proofs/. |
| game.stet | The open grove, the chosen tree, and the steps that Undo takes back. |
| shading.stet | The stroke that's under way, and how it's finished or canceled. What a stroke does to the crowns is in rules/stroke.stet. |
| guidance.stet | Room and hints. Both show a `Reach`, which rules/reach.stet makes from the open sky that rules/sky.stet finds. |
| saving.stet | The save in the browser, and other tabs' changes to it. |
| interruptions.stet, double_clicks.stet | What a dialog or a loss of focus drops, and which presses are ignored. |
| app.stet and the other files beside it | The views, their commands and their sentences. Each dialog is a `Modal`. |
| picture/ | All that draws the canvas. |
| tests/ | The page's tests, with a file for each subject. |
| test_helpers/ | The `Player` that works the page, the `Picture` that reads its canvas, sample saves and a slow solver. |

Keep each spec function and slow model apart from the code that it checks, however alike they look.

Of Stet's own parts, the page uses the look, icons, dialog, shortcuts and extra/undo. It leaves out
toasts, since a warning has to stay for as long as its collision does, and tooltips, since the
buttons for play all have labels. Space and the arrows don't go through shortcuts: that has no keys
that are held, and the arrows move a cursor and aren't commands. Moving a leaf doesn't use
extra/sortable, which puts a list's rows in order, or extra/gestures, which pans and zooms.
