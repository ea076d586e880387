# Reviews

## 2027-01-08, of 01e2dbe

I played the built page in Chromium, with mouse, touch and key events. I found one small bug, and
none in the puzzle's rules. Cells are (row, column), from 1 at the top left.

### Bug: a double click on a grove in Groves also shades or prunes that grove

Start with nothing saved, in a window of 1280×800. Each double click is on the middle of the grove's
button, with 150 ms between its clicks.

- **Input:** In Lean Season, drag the oak from (2, 2) through (3, 2) to (3, 1), for "oak 3/6". Go to
  First Light. Open Groves, and double-click Lean Season.
- **Right answer:** Lean Season opens as it was left. The player only chose a grove, and README.md
  says that going to another isn't a step.
- **What it did:** It opened with "oak 1/6", and saved that. Nothing said that two leaves had gone.
  Undo is offered, but only until a reload.

It can also cost Redo for good. In Over the Edge, drag the ginkgo from (3, 4) to (1, 4), Undo, go to
First Light, and double-click Over the Edge in Groves. The oak gains (1, 1), and no Undo or Redo
brings the ginkgo's leaves back.

Of the 18 bare groves, 5 gained a leaf this way, and 6 opened with a refusal. On a touch screen of
390×664, a double tap pruned leaves in nearly solved Unseen Fence and In Step.

### For the owner to decide

README.md names the first three, and I saw each happen.

- **An unreadable save is lost without a word.** With its last byte cut off, a save of 18 solved
  groves opened as a new game. Its text is kept under "shy-treetops.unread", but the page doesn't
  say so or offer it.
- **A killed browser loses recent play.** Killed 3 seconds after First Light was solved, it came
  back with only the first of the three crowns.
- **Planting can take over a second on a slow device,** and the page is frozen meanwhile. With the
  processor slowed four times, 3 of 150 Wildwoods did, and the longest took 2 s. At full speed the
  longest took 0.23 s.
- **A hint's sentence can be out of sight.** At 390×664, shade enough collisions that the news
  scrolls, scroll to its end, and press Hint. The ring shows, but the sentence is above what's in
  view until you scroll back.

### What I tried, and found right

- About 11,000 random drags, taps, hints, Undos, Redos, visits and reloads, and Room on and off, in
  162 plays of trail and wild groves. After each, the tally, the news, the buttons and the save
  agreed with a model written apart from the page. They included 186 moves and 1,860 refused ones.
- A separate exhaustive search found one solution for each trail grove, and each wild one played.
- A carried leaf let go on a button or outside the window, or met by a second finger, a finger on
  the wind's button, a resize, Hint or Room. Space held while the focused button is disabled or
  removed. Shortcuts inside the dialogs.
- Two tabs, including one that was frozen, and one that came back by the browser's Back button.
- 72 saves with one bad value each, storage that's full, and storage that's blocked.
- Heartwood, muddled and solved, at nine sizes of window from 320×568 to 1366×650.

I didn't try another browser, a real phone or a screen reader.
