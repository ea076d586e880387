# Shy Treetops

A puzzle about crown shyness. You're looking up from a forest floor at trunks that each have a
number and an arrow. Shade a crown of that many cells around each one, leaving sky between
neighbors, both in still air and when a gust moves every crown one cell along its arrow.

There's a trail of 18 groves, and new ones are planted on demand in four sizes. Your shading is
saved in the browser.

    stet run --watch    # serves it at http://127.0.0.1:8080
    stet test
    stet prove

It's written in Stet, whose pages are experimental. It has been tried only in Chromium.

## How to play

| To | Pointer | Keys |
|-|-|-|
| Grow a crown | Drag from it, or tap beside it | Arrows and Enter, or Shift and an arrow |
| Prune a leaf, and any that hang from it | Tap it | Enter |
| Preview the wind | Hold the wind button | Hold Space |
| See the cells that a tree can still reach | Room, and touch the tree | R |
| Find a wrong leaf, or the next step and its reason | Hint | H |
| Undo and redo | The buttons | Ctrl+Z, Ctrl+Shift+Z |

The brief leaves these open, so the page decides them:

- A crown's number counts its trunk. Crowns may meet at a corner.
- A gust may carry a crown out of the frame. Only where the crowns land counts, and not what they
  pass on the way.
- You can shade a collision, and are warned of it. You can't shade a cell that another crown has.
- Shading pauses while the wind blows, and once a grove is solved. Undo and Clear still work.
- Outside the dialogs, Space always means wind, so press a button with Enter.

## The rules that it keeps

**Proved,** for every call that doesn't panic:

- A crown always holds its trunk, is connected side to side, counts no cell twice, has no more
  cells than its number, and rests inside the frame.
- Growing or pruning one crown changes no other, and no trunk's place, number or arrow.
- A collision is found exactly when cells of two different crowns overlap or share a side, in calm
  or after each has moved one cell along its arrow.
- Every such collision is in a warning that has its weather and its two crowns, and there's no
  warning without one.
- A canopy is solved exactly when every crown has its number of cells and there's no collision in
  either weather.

**Only tested:**

- Each grove has one solution, which needs no guessing. An exhaustive search agrees for all 18 on
  the trail and for 48 planted ones. Any other planted grove is checked, as it's made, by solving it
  with the page's own reasoning.
- Hints lead to the solution from a muddled start, and Room shows the right cells.
- Pruning keeps the leaves that still hang on by another way.
- All that's drawn and said, including a warning's choice between "overlap" and "share a side", the
  wind's preview and the final sway. The page tests read pixels back from the canvas.
- The pointer, touch, keys, Undo and saving.
- Letting go of the wind and the pointer when the window loses the focus.

## The code

In site/src, rules/ has the puzzle, with no vars or views, and picture/ draws the canvas. game.stet
has the state of play, and the files beside it have the views.

Of Stet's own parts, it uses the look, icons, dialog, shortcuts and extra/undo. It leaves out toasts,
since a warning has to stay for as long as its collision does, and tooltips, since the buttons for
play all have labels. Space and the arrows don't go through shortcuts: that has no keys that are
held, and the arrows move a cursor and aren't commands.
