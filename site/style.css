/* The page's parts come first, then the dialogs, and last the three layouts that place the parts. */
@import "stet/look";

@palette { color: #8fc46a }

:root {
  color-scheme: dark;
  --shade: #0e1f19;
  --lichen: #a9bfae;
  --font-heading: "Iowan Old Style", Palatino, Georgia, "Liberation Serif", serif;
  --font-size: 15px;
  --radius: 10px;
  --moss: #1a3027;
  --sunlight: #f4dc8e;
}

html, body { background: var(--shade); color: #f3efdc; }

main {
  --wind-height: 3.1rem;
  --tool-height: 3.5rem;
  --controls-gap: 0.5rem;
  --controls-height: calc(var(--wind-height) + var(--controls-gap) + var(--tool-height));
  display: grid;
  row-gap: var(--row-gap);
  max-width: 100rem;
  margin: auto;
}

main > header { grid-area: header; display: flex; align-items: center; gap: 0.25rem; container-type: inline-size; }
h1 { margin: 0 auto 0 0; font-size: clamp(1rem, 20cqw - 2rem, 1.9rem); font-style: italic; font-weight: 400; color: var(--sunlight); }

canvas {
  grid-area: board;
  width: 100%;
  contain: size;
  cursor: pointer;
  touch-action: none;
  user-select: none;
  -webkit-tap-highlight-color: transparent;
  mask-image: linear-gradient(to right, transparent, black 5%, black 95%, transparent);
}

.about { grid-area: about; container-type: inline-size; }
.about h2 { margin: 0 0 0.4rem; font: 400 min(1.65rem, 8cqw)/1.2 var(--font-heading); }
.about p { margin: 0; color: var(--lichen); }
.about hgroup p { font-size: 0.72rem; letter-spacing: 0.12em; text-transform: uppercase; }

/* The button's room is kept when it goes, so that solving a grove doesn't move the picture. */
.wild { display: grid; grid-template: minmax(2.75rem, auto) / 1fr 7rem; align-items: center; gap: 0.5rem; font-size: 0.82rem; line-height: 1.35; }
.wild button { height: 2.75rem; padding: 0; border: 1px solid #a9bfae55; color: var(--lichen); font-size: inherit; }

.tally {
  grid-area: tally;
  display: grid;
  grid-template-columns: repeat(auto-fill, minmax(max(8.5rem, 40%), 1fr));
  gap: 0.35rem;
  margin: 0;
  padding: 0;
}

.tally li {
  display: flex;
  align-items: center;
  gap: 0.5rem;
  margin: 0;
  padding: 0.3rem 0.6rem;
  border-radius: var(--radius);
  background: var(--moss);
}

.tally .chosen { box-shadow: inset 0 0 0 1px var(--lichen); }
.tally .swatch { flex: none; width: 1em; height: 1em; border-radius: 80% 0; }
.tally .name { flex: 1; text-transform: capitalize; }
.tally .count { font-variant-numeric: tabular-nums; color: var(--lichen); }
.tally .full .count { color: var(--sunlight); font-weight: 700; }

.news { grid-area: news; display: grid; align-content: start; gap: 0.5rem; overflow-y: auto; }
.news p { margin: 0; }
.triumph { font: italic 1.35rem/1.3 var(--font-heading); color: var(--sunlight); }
.onward { justify-self: start; margin: 0.25rem; height: 2.7rem; padding-inline: 1.2rem; }
.hint { color: var(--sunlight); }
.collision { font-size: 0.875rem; }
.collision strong { padding: 0.15em 0.55em; border-radius: 1em; color: white; }
.in-calm strong { background: #d62839; }
.in-wind strong { background: #6a3df0; }

.controls { grid-area: controls; display: grid; gap: var(--controls-gap); }

button.wind {
  height: var(--wind-height);
  border: 1px solid #9f86f5;
  background: #2b2752;
  color: white;
  font-size: 1.05rem;
  touch-action: none;
  user-select: none;
  -webkit-user-select: none;
}

button.wind[aria-pressed="true"] { background: #6a3df0; }
.wind kbd { border-color: #ffffff55; background: none; color: #e3dbff; font-size: 0.75rem; }
@media (hover: none) { .wind kbd { display: none; } }

button.primary { background: var(--sunlight); color: #23200e; }

.tools { display: grid; grid-auto-flow: column; grid-auto-columns: 1fr; gap: 0.35rem; }

.tools button {
  flex-direction: column;
  gap: 0.2rem;
  height: var(--tool-height);
  padding: 0;
  border: 0;
  background: var(--moss);
  font-size: 0.8rem;
}

.tools button svg { width: 1.15rem; height: 1.15rem; }
.tools button:enabled:hover { background: #264436; }
.tools button[aria-pressed="true"] { box-shadow: inset 0 0 0 1px; color: var(--sunlight); }

/* The dialogs. */

dialog { background: #13271f; }
dialog h2 { outline: none; font: 400 1.65rem var(--font-heading); color: var(--sunlight); }
.help li + li { margin-top: 0.4rem; }
.help b { color: var(--sunlight); }
.wind-mark { display: inline-grid; padding: 0.15em; border-radius: 0.3em; background: #d9eef0; color: #6a3df0; vertical-align: middle; }

.chooser { width: 50rem; max-width: calc(100vw - 1.5rem); }
.chooser header { display: flex; align-items: center; gap: 1rem; }
.chooser header h2 { flex: none; margin: 0; }
.chooser header p { flex: 1; margin: 0; color: var(--lichen); }

.stops { display: grid; grid-template-columns: repeat(auto-fill, minmax(min(7rem, 28%), 1fr)); gap: 0.8rem; }
.stop { position: relative; display: grid; align-content: start; gap: 0.3rem; font-size: 0.75rem; text-align: center; }
.stop .miniature { width: 100%; height: auto; border-radius: var(--radius); background: #20392f; }
.stop:hover .miniature { filter: brightness(1.15); }
.stop.solved .miniature { background: linear-gradient(135deg, #f2f1da, #8cc6ea 70%); }
.stop[aria-current="true"] .miniature { box-shadow: 0 0 0 2px var(--sunlight); }

.tick {
  position: absolute;
  inset: -0.3rem -0.3rem auto auto;
  display: grid;
  padding: 0.25rem;
  border-radius: 50%;
  background: var(--sunlight);
  color: #23200e;
}

.wilds { display: grid; grid-template-columns: repeat(auto-fit, minmax(8rem, 1fr)); gap: 0.5rem; }
.wilds button { height: 2.7rem; border: 0; background: #20392f; }
.wilds button:hover { background: #2a4a3b; }
.wilds [aria-current="true"] { box-shadow: 0 0 0 2px var(--sunlight); }

/* The layouts. Every window has just one of these:

   Tall      The panel is beside the picture, and all of it fits.
   Short     The panel is beside the picture, and scrolls past it.
   Stacked   The panel is above and below the picture.

   The panel can be beside the picture from 35.5rem, or 568 pixels, which is the width of the smallest
   phone held sideways. It needs a height of over 44rem to fit without scrolling. */

/* Beside the picture, the panel narrows until the picture has 59% of the window's width, or is about
   as wide as it's tall. At 1280×800, a cell of 120 screen pixels takes 56% of the width and 90% of
   the height at any zoom. These are a little more, to allow for a scroll bar and for rounding. */
main { --columns-beside: clamp(1rem, 3vw, 5rem) minmax(0, 21rem) minmax(min(59%, 91dvh), 1fr); }

/* Tall. */
@media (width >= 35.5rem) and (height > 44rem) and (aspect-ratio > 11/10) {
  main {
    --row-gap: 1.1rem;
    grid-template:
      ". header   board" auto
      ". about    board" auto
      ". tally    board" auto
      ". news     board" minmax(5rem, 1fr)
      ". controls board" auto
      / var(--columns-beside);
    height: 100dvh;
  }

  main > header { padding-top: 1.6rem; }
  canvas { height: 100%; }
  .controls { padding-bottom: 1.6rem; }
}

/* Short. The picture and the buttons stay in view, and the news comes before the tally. */
@media (width >= 35.5rem) and (height <= 44rem) and (orientation: landscape) {
  main {
    --row-gap: 0.6rem;
    grid-template:
      ". header   board" auto
      ". about    board" auto
      ". news     board" minmax(6.6rem, 1fr)
      ". tally    board" auto
      ". controls board" auto
      / var(--columns-beside);
    min-height: 100dvh;
  }

  main > header { padding-top: var(--row-gap); }
  canvas { position: sticky; top: 0; height: 100dvh; }
  .news { contain: size; line-height: 1.4; }
  .controls { position: sticky; bottom: 0; padding-bottom: var(--row-gap); background: var(--shade); }
  .triumph { font-size: min(1.35rem, 7cqw); line-height: 1.1; }

  /* Two lines and the button fit the news's row, so solving brings no scroll bar to move the picture. */
  .news:has(.onward) {
    align-self: start;
    contain: none;
    container-type: inline-size;
    gap: 0.2rem;

    /* It stays in view above the buttons, unless it would then cover the header for good. */
    @media (height >= 18rem) {
      position: sticky;
      inset-block: 0 calc(var(--controls-height) + var(--row-gap));
      background: var(--shade);
      box-shadow: 0 -0.4rem 0.3rem var(--shade);
    }
  }
}

/* Stacked, which is for a window that's narrow, upright, or tall and nearly square. */
@media (width < 35.5rem), (orientation: portrait), (height > 44rem) and (aspect-ratio <= 11/10) {
  main {
    --row-gap: 0.6rem;

    /* Five lines hold the longest hint. The height is fixed, so a warning never moves the buttons. */
    --news-height: 6.2rem;

    /* The header and the grove's name and advice take about this much on a phone. */
    --heading-height: 7.45rem;
    grid-template:
      ".     header   .    " auto
      ".     about    .    " auto
      "board board    board" auto
      ".     news     .    " var(--news-height)
      ".     controls .    " auto
      ".     tally    .    " auto
      / 0.9rem minmax(0, 1fr) 0.9rem;
    padding-bottom: 1rem;
  }

  main > header { padding-top: 0.5rem; }
  h1 { font-size: 1.5rem; }
  .about hgroup { display: flex; flex-direction: row-reverse; justify-content: space-between; align-items: baseline; }
  .about h2 { margin-bottom: 0.1rem; font-size: 1.25rem; }
  .news { gap: 0.3rem; line-height: 1.4; }
  .news:has(.onward) { grid-template-columns: 1fr auto; align-items: center; }
  .triumph { font-size: 0.95rem; }

  /* The picture takes the height that's left with everything but the tally in view, until it's about
     square. But it keeps 19.8rem, which gives the largest grove cells of over 30 pixels to touch. */
  canvas {
    --others-height: calc(var(--heading-height) + var(--news-height) + var(--controls-height) + 5 * var(--row-gap));
    height: min(106vw, max(100svh - var(--others-height), 19.8rem));
    mask-image: linear-gradient(transparent, black 4%, black 96%, transparent);

    /* Zoomed far in, it's as tall as the window, with room beside it for a finger to scroll. */
    @media (width < 35.5rem) and (height <= 24rem) {
      justify-self: center;
      width: calc(100% - 4rem);
      height: min(100svh, 100vw - 4rem);
    }
  }
}

/* Compact sizes, so that on a phone the longest hint ends above the buttons. They're for Stacked, and
   for Short up to a height of 30rem. */
@media (width < 35.5rem), (orientation: portrait), (height > 44rem) and (aspect-ratio <= 11/10), (height <= 30rem) {
  main { --wind-height: 2.75rem; --tool-height: 3rem; }
  .about .advice { font-size: 0.82rem; line-height: 1.35; }
  .news { font-size: 0.875rem; }
}
