// The groves that the page offers in order. The first three teach the rules, and the rest were
// picked from what `planting` makes.
import ./grove { Grove }

pub data Stop { name: Text, advice: Text, grove: Grove }

fn stop(name: Str, advice: Str, sketch: Str) -> Stop {
  Stop { name, advice, grove: Grove.read(sketch) else panic("the sketch of {name} is wrong") }
}

pub const stops: List<Stop> = [
  stop(
    "First Light",
    "Drag out from each trunk until its crown has that many cells, counting the trunk. Crowns may meet at a corner, but never along a side.",
    """
      .  .  .  .
      .  .  3→ .
      3→ .  .  .
      .  .  4→ .
      """,
  ),
  stop(
    "Headwind",
    "A gust moves every crown one cell along its own arrow, and the gap has to survive that too. Hold the wind to see where they land.",
    """
      .  .  .  .
      4→ .  .  .
      .  .  .  3←
      .  .  .  .
      """,
  ),
  stop(
    "Over the Edge",
    "A gust may carry a crown out of the frame, and that’s fine. All it has to avoid is other crowns.",
    """
      .  3← .  .
      .  .  .  .
      .  .  .  4↓
      3↑ .  .  .
      """,
  ),
  stop(
    "Close Quarters",
    "Start with the tree that has the least room. Each leaf you place leaves less for its neighbors.",
    """
      .  .  .  .  .
      .  5← .  3→ .
      .  .  5↓ .  .
      .  .  .  .  .
      .  .  .  .  4↓
      """,
  ),
  stop(
    "After You",
    "When a tree has a choice, ask which cells a neighbor can’t do without.",
    """
      .  .  .  .  4←
      .  .  .  .  .
      .  .  6← .  .
      .  .  .  .  4↑
      .  3→ .  .  .
      """,
  ),
  stop(
    "Crosswinds",
    "Trees that sway the same way move as one, so a gap between them holds in any weather.",
    """
      6↑ .  .  .  3→
      .  .  .  .  .
      .  .  .  .  .
      .  .  6↑ .  .
      .  3← .  .  .
      """,
  ),
  stop(
    "Fern Hollow",
    "Trees that sway apart can stand close. Those that sway toward each other need extra sky.",
    """
      .  .  6↑ .  3↓ .
      .  .  .  .  .  .
      .  .  5← .  .  .
      .  .  .  .  .  .
      .  .  7← .  5→ .
      .  .  .  .  .  .
      """,
  ),
  stop(
    "Wren’s Window",
    "If every way out of a trunk goes through one cell, that cell is in its crown.",
    """
      .  .  .  .  .  .
      .  4↑ .  .  .  .
      5← .  4← .  6↓ .
      .  .  .  .  .  6↓
      .  .  .  .  .  .
      .  .  .  .  .  .
      """,
  ),
  stop(
    "Dappled Path",
    "Two crowns can slip past each other in a gust. Only where they land counts.",
    """
      .  .  .  6↑ .  .
      3← .  5→ .  .  .
      .  .  .  .  .  .
      .  .  .  .  .  .
      .  .  .  .  .  .
      .  5← .  7↓ .  .
      """,
  ),
  stop(
    "The Narrows",
    "Count the cells that a tree can reach. If there are just enough, it needs them all.",
    """
      .  .  .  8← .  .
      3↑ .  .  .  .  .
      .  .  .  .  .  2↑
      .  .  .  .  6↓ .
      .  .  .  .  .  .
      .  .  6← .  .  .
      """,
  ),
  stop(
    "Long Shadows",
    "Real trees leave these channels too. It’s called crown shyness.",
    """
      .  .  .  .  .  .  .
      .  .  .  4↑ .  .  .
      .  7← .  .  .  4→ .
      .  .  .  .  .  .  .
      .  .  2↑ .  9↓ .  .
      .  6→ .  .  .  .  .
      .  .  .  .  .  .  .
      """,
  ),
  stop(
    "Thrush Song",
    "One explanation for crown shyness is that twigs snap off where crowns knock together in the wind.",
    """
      .  .  .  .  .  .  .
      .  .  .  .  8→ .  .
      .  .  .  .  .  .  .
      9↑ .  3← .  .  4← .
      .  6← .  .  .  .  .
      .  .  .  .  4↓ .  .
      .  .  .  .  .  .  .
      """,
  ),
  stop(
    "Blue Rivers",
    "Corners are a good place to begin, since a tree there has few ways to go.",
    """
      .  .  8↑ .  4→ .  .
      .  .  .  .  .  .  .
      .  .  .  .  .  7← .
      .  .  .  .  .  .  .
      .  .  .  .  .  .  .
      .  .  7↓ .  .  .  .
      .  .  .  .  2↑ .  6↑
      """,
  ),
  stop(
    "Squall Line",
    "One tree giving way can force the next to give way as well.",
    """
      3↓ .  .  9→ .  .  .
      .  .  .  .  .  .  .
      .  .  .  2↑ .  .  .
      3← .  .  .  .  .  .
      .  .  .  .  .  .  .
      .  8← .  .  8→ .  .
      .  .  .  .  .  .  .
      """,
  ),
  stop(
    "Green Cathedral",
    "Finish the small crowns first, and the large ones will have fewer choices.",
    """
      3← .  9↑ .  .  .  .  .
      .  .  .  .  .  .  .  2→
      .  .  .  .  .  .  4↑ .
      .  .  2← .  .  .  .  .
      .  .  .  .  5↑ .  .  .
      .  .  8→ .  .  .  .  .
      .  .  .  .  .  9↓ .  .
      .  .  .  .  .  .  .  .
      """,
  ),
  stop(
    "Owl’s Parliament",
    "Not every cell needs a leaf. Some of the sky just stays sky.",
    """
      5↑ .  .  .  .  .  .  .
      .  .  .  .  .  .  .  6→
      .  3← .  .  .  .  .  .
      .  .  5← .  5← .  .  .
      .  .  .  .  .  .  .  4↑
      .  5↓ .  .  .  .  .  .
      .  .  .  .  .  .  .  .
      .  .  .  .  .  .  .  9→
      """,
  ),
  stop(
    "Old Growth",
    "Before you shade a cell, look at what it takes from a neighbor in both weathers.",
    """
      .  .  .  .  .  .  .  .
      .  .  .  .  .  .  .  .
      .  9← .  7↑ .  .  5← .
      .  .  .  .  .  .  .  .
      .  .  .  .  .  .  .  .
      2↑ .  6↓ .  .  7→ .  .
      .  .  .  .  .  .  .  .
      .  .  2← .  3↓ .  .  .
      """,
  ),
  stop(
    "Heartwood",
    "This is the last grove on the trail. Like the others, it needs no guessing.",
    """
      .  4↑ .  .  .  .  5← .
      .  .  .  .  .  .  .  .
      .  .  .  .  .  .  .  .
      8↓ .  .  .  3← .  .  .
      .  .  .  5→ .  .  .  8↑
      .  .  .  .  .  .  .  .
      .  .  .  .  .  .  .  .
      .  .  7↓ .  .  .  .  2↓
      """,
  ),
]
