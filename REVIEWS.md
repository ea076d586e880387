# Reviews

## 2027-01-08, of 01e2dbe

I played the built page in Chromium, with mouse, touch and key events. I found one small bug, and
none in the puzzle's rules. Cells are (row, column), from 1 at the top left.

### Bug: a double click on a grove in Groves also shades or prunes that grove

Start with nothing saved, in a window of 1280×800. Each double click is on the middle of the grove's
button, with 150 ms between its clicks.

- **Input:** In Lean Season, drag the oak from (2, 2) through (3, 2) to (3, 1), for "oak 3/6". Go to
  First Light. Open Groves, and double-click Lean Season.
- **Right answer:** Lean Season opens as it was left. The player only chose a grove, and README.md
  says that going to another isn't a step.
- **What it did:** It opened with "oak 1/6", and saved that. Nothing said that two leaves had gone.
  Undo is offered, but only until a reload.

It can also cost Redo for good. In Over the Edge, drag the ginkgo from (3, 4) to (1, 4), Undo, go to
First Light, and double-click Over the Edge in Groves. The oak gains (1, 1), and no Undo or Redo
brings the ginkgo's leaves back.

Of the 18 bare groves, 5 gained a leaf this way, and 6 opened with a refusal. On a touch screen of
390×664, a double tap pruned leaves in nearly solved Unseen Fence and In Step.

### For the owner to decide

README.md names the first three, and I saw each happen.

- **An unreadable save is lost without a word.** With its last byte cut off, a save of 18 solved
  groves opened as a new game. Its text is kept under "shy-treetops.unread", but the page doesn't
  say so or offer it.
- **A killed browser loses recent play.** Killed 3 seconds after First Light was solved, it came
  back with only the first of the three crowns.
- **Planting can take over a second on a slow device,** and the page is frozen meanwhile. With the
  processor slowed four times, 3 of 150 Wildwoods did, and the longest took 2 s. At full speed the
  longest took 0.23 s.
- **A hint's sentence can be out of sight.** At 390×664, shade enough collisions that the news
  scrolls, scroll to its end, and press Hint. The ring shows, but the sentence is above what's in
  view until you scroll back.

### What I tried, and found right

- About 11,000 random drags, taps, hints, Undos, Redos, visits and reloads, and Room on and off, in
  162 plays of trail and wild groves. After each, the tally, the news, the buttons and the save
  agreed with a model written apart from the page. They included 186 moves and 1,860 refused ones.
- A separate exhaustive search found one solution for each trail grove, and each wild one played.
- A carried leaf let go on a button or outside the window, or met by a second finger, a finger on
  the wind's button, a resize, Hint or Room. Space held while the focused button is disabled or
  removed. Shortcuts inside the dialogs.
- Two tabs, including one that was frozen, and one that came back by the browser's Back button.
- 72 saves with one bad value each, storage that's full, and storage that's blocked.
- Heartwood, muddled and solved, at nine sizes of window from 320×568 to 1366×650.

I didn't try another browser, a real phone or a screen reader.

## 2027-01-08, a second review, of 5a42040

The code is as it was for the first review, whose bug stands. I played the built page in Chromium,
and looked where that one didn't: zoom, phones held sideways, the reasons that hints give, other
keyboards and long sessions. I found two small bugs. Neither loses a save or gets a rule wrong.

### Bug: zooming in shrinks the puzzle, until it's gone

- **Input:** In a window of 1280×800, open First Light, and set the browser's zoom to 300% or 400%.
- **Right answer:** The puzzle grows, or at least stays playable. Someone with poor sight zooms in
  to read the trunks' numbers.
- **What it did:** The text and buttons grew, and the picture shrank. A cell was 133 screen pixels
  wide at 100%, 92 at 200% and 35 at 300%. At 400% the canvas had no width, so there was no puzzle
  to scroll to.

### Bug: Room says to touch an unfinished tree when there's none

- **Input:** In Headwind, drag the oak from (2, 1) through (1, 1) to (1, 3). Press Room. Drag the
  ginkgo from (3, 4) to (1, 4), for "oak 4/4" and "ginkgo 3/3".
- **Right answer:** The two warnings, and no request that can't be followed. Every crown is full.
- **What it did:** Above the warnings, the news said "Touch an unfinished tree to see its room."

### For the owner to decide

- **Touching a tree for its room can prune it.** In Headwind, drag the oak from (2, 1) through
  (1, 1) to (1, 2), fill the ginkgo on (4, 4) and (4, 3), press Room, and tap the ginkgo's trunk.
  The news says to touch an unfinished tree. A tap on the oak's leaf at (1, 1) takes it from 3/4 to
  1/4. Only its trunk is safe to tap, and neither the news nor README.md says so.
- **A hint's reason can skip steps.** In Heartwood, follow seven hints. The eighth crosses out
  (2, 8), since it "would crowd out a neighbor". Shade it, and Room still gives every tree more cells
  than it needs. The cross is right, but only once other trees have yielded too. By a separate model,
  21 of the 377 hints that solve the trail have such a cross. README.md calls the reasons only tested.
- **Plant another and a reload lose the old grove for good,** as README.md implies. A double click
  plants twice, so one Undo brings back a grove that the player never played, and not their own.
- **On a phone held sideways, Next grove is out of sight.** At 844×340 and 667×331, a solved First
  Light hides all of it until you scroll the panel. At 844×390 most of it shows.
- **A gust doesn't cancel a press that's still on its leaf.** Press a full crown's leaf, hold Space
  and let it go, and then let the leaf go. It's pruned, unless the pointer stirred during the gust.
  A test asks for this, but README.md's "Even the briefest gust does that" reads as if it were safe.
- **Some players lack a control.** A bare click on Hold for wind, as voice control may send, does
  nothing. On a Russian layout H and R do nothing, though Ctrl+Z works. With forced colors the tally
  loses its swatches, which are what match a tree's name to its color.

### What I tried, and found right

- The keys after Next grove has taken the focus away, Caps Lock, a German layout, and Enter held on
  Undo and on Plant another. A pen, and Shift with an arrow or a reload while a leaf is carried.
- Double clicks on Groves, How to play and the buttons that close them, and double taps on all 17
  Next grove buttons. None changed any shading in the groves that I tried, nor did a click on a
  dialog's backdrop.
- The advice that names a tree, against its grove. No trail grove was ever redrawn under its old name.
- A long hint and two solved groves, at 27 sizes from 320×256 to 3840×2000. Besides the above, a
  small window of exactly 11:10, such as 550×500, has the buttons over the picture until you scroll.
- Heartwood with 14 pairs of crowns colliding, in calm and in wind, at 26 frames a second with no GPU.
- 150 seconds idle and 200 resizes, in which the script's memory stayed level. Each opening of Groves
  keeps about 450 nodes and 10 KB, which is too little to matter.

I didn't try another browser, a real phone, a screen reader or real voice control.
