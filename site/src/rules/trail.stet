// The groves that the page offers in order. The first three teach the rules, and the rest were
// picked from what `planting` makes. All but the first have a decoy.
import ./grove { Grove }

pub data Stop { name: Text, advice: Text, grove: Grove }

fn stop(name: Str, advice: Str, sketch: Str) -> Stop {
  Stop { name, advice, grove: Grove.read(sketch) else panic("the sketch of {name} is wrong") }
}

pub const stops: List<Stop> = [
  stop(
    "First Light",
    "Drag out from each trunk until its crown has that many cells, counting the trunk. Crowns may meet at a corner, but never along a side.",
    """
      .  .  .  .
      .  .  3→ .
      3→ .  .  .
      .  .  4→ .
      """,
  ),
  stop(
    "Headwind",
    "A gust moves every crown one cell along its own arrow, and the gap has to survive that too. Hold the wind to see where they land.",
    """
      .  .  .  .
      4→ .  .  .
      .  .  .  3←
      .  .  .  .
      """,
  ),
  stop(
    "Over the Edge",
    "A gust may carry a crown out of the frame, and that’s fine. All it has to avoid is other crowns.",
    """
      .  3← .  .
      .  .  .  .
      .  .  .  4↓
      3↑ .  .  .
      """,
  ),
  stop(
    "Unseen Fence",
    "A cell can be clear in calm and still be barred by the wind. Press Room to see where the oak can go.",
    """
      .  .  .  .  .
      .  5↓ .  4← .
      .  .  4↓ .  .
      .  .  .  .  3↑
      .  .  .  .  .
      """,
  ),
  stop(
    "After You",
    "When a tree has a choice, ask which cells a neighbor can’t do without.",
    """
      .  .  .  .  4←
      .  .  .  .  .
      .  .  6← .  .
      .  .  .  .  4↑
      .  3→ .  .  .
      """,
  ),
  stop(
    "In Step",
    "The ginkgo and the maple sway the same way, so a gap between them holds in any weather.",
    """
      .  .  .  5→ .
      .  .  .  .  .
      .  5↑ .  .  .
      .  .  .  .  .
      .  3← .  4↑ .
      """,
  ),
  stop(
    "Leaning In",
    "The pine and the maple sway toward each other, so they need extra sky between them.",
    """
      .  .  .  .  .  .
      .  5↑ .  .  7↑ .
      .  .  .  .  .  .
      .  .  .  .  .  .
      .  4→ .  .  .  4←
      .  .  .  .  4↓ .
      """,
  ),
  stop(
    "Badger’s Gate",
    "The wind leaves the oak just one way out of its trunk, so that cell is in its crown.",
    """
      .  .  .  6↓ .  .
      3→ .  .  .  .  .
      .  .  .  .  .  .
      .  .  .  .  4← .
      .  .  .  .  .  .
      .  .  8← .  .  3↓
      """,
  ),
  stop(
    "Near Miss",
    "The ginkgo and the pine slip past each other in a gust. Only where they land counts.",
    """
      .  .  .  .  .  .
      .  5← .  5← .  .
      .  .  4→ .  .  .
      .  .  .  .  .  .
      .  .  .  .  .  .
      3↑ .  .  .  .  8→
      """,
  ),
  stop(
    "Lean Season",
    "Count the cells that the oak can reach in both weathers. There are just enough, so it needs them all.",
    """
      .  .  .  .  .  .
      .  6→ .  .  .  3↑
      .  .  4↓ .  .  .
      .  .  .  .  .  .
      5↓ .  .  .  7→ .
      .  .  .  .  .  .
      """,
  ),
  stop(
    "Long Shadows",
    "Real trees leave these channels too. It’s called crown shyness.",
    """
      .  .  .  .  .  .  .
      .  .  .  4↑ .  .  .
      .  7← .  .  .  4→ .
      .  .  .  .  .  .  .
      .  .  2↑ .  9↓ .  .
      .  6→ .  .  .  .  .
      .  .  .  .  .  .  .
      """,
  ),
  stop(
    "Snapped Twigs",
    "Real crowns may be shy because twigs snap off where they knock together. Here too, the wind shapes the gaps.",
    """
      .  .  .  .  .  .  .
      .  .  .  .  .  .  6↑
      .  8← .  .  .  .  .
      .  .  .  4→ .  .  .
      .  .  .  .  9↓ .  .
      .  .  .  3↑ .  .  .
      .  4↓ .  .  .  .  .
      """,
  ),
  stop(
    "Raven’s Corner",
    "A corner is a good place to begin, since a tree there has few ways to go. Try the oak.",
    """
      6↓ .  .  .  .  .  .
      .  .  .  4← .  8↑ .
      .  .  .  .  .  .  .
      .  .  .  .  .  .  .
      .  3← .  .  .  .  .
      .  .  .  .  .  .  .
      .  .  9→ .  .  .  3↓
      """,
  ),
  stop(
    "Squall Line",
    "One tree giving way can force the next to give way as well.",
    """
      3↓ .  .  9→ .  .  .
      .  .  .  .  .  .  .
      .  .  .  2↑ .  .  .
      3← .  .  .  .  .  .
      .  .  .  .  .  .  .
      .  8← .  .  8→ .  .
      .  .  .  .  .  .  .
      """,
  ),
  stop(
    "Green Cathedral",
    "Finish the small crowns first, and the large ones will have fewer choices.",
    """
      3← .  9↑ .  .  .  .  .
      .  .  .  .  .  .  .  2→
      .  .  .  .  .  .  4↑ .
      .  .  2← .  .  .  .  .
      .  .  .  .  5↑ .  .  .
      .  .  8→ .  .  .  .  .
      .  .  .  .  .  9↓ .  .
      .  .  .  .  .  .  .  .
      """,
  ),
  stop(
    "Rising Gale",
    "A new leaf can bar more cells to a neighbor, so look at Room again as the crowns grow.",
    """
      .  .  .  .  .  .  6← .
      .  .  .  .  .  .  .  .
      .  .  .  .  .  .  .  .
      .  .  .  6→ .  9↑ .  .
      9↓ .  .  .  .  .  .  .
      .  .  .  .  .  3→ .  .
      .  .  .  3→ .  .  .  .
      .  3← .  .  .  .  .  2↓
      """,
  ),
  stop(
    "Old Growth",
    "Before you shade a cell, look at what it takes from a neighbor in both weathers.",
    """
      .  .  .  .  .  .  .  .
      .  .  .  .  .  .  .  .
      .  9← .  7↑ .  .  5← .
      .  .  .  .  .  .  .  .
      .  .  .  .  .  .  .  .
      2↑ .  6↓ .  .  7→ .  .
      .  .  .  .  .  .  .  .
      .  .  2← .  3↓ .  .  .
      """,
  ),
  stop(
    "Heartwood",
    "This is the last grove on the trail. Like the others, it needs no guessing.",
    """
      .  4↑ .  .  .  .  5← .
      .  .  .  .  .  .  .  .
      .  .  .  .  .  .  .  .
      8↓ .  .  .  3← .  .  .
      .  .  .  5→ .  .  .  8↑
      .  .  .  .  .  .  .  .
      .  .  .  .  .  .  .  .
      .  .  7↓ .  .  .  .  2↓
      """,
  ),
]
