import ../test_helpers/sample_saves
import ./reasoning

type Coordinate = Int where 0 <= it < 4
type Owner = Int where 0 <= it < 3
type Move = grow(Owner, Coordinate, Coordinate) | prune(Owner, Coordinate, Coordinate)

test "any shading comes back from a save just as it was" (moves: List<Move>) {
  var notes = Journal()
  var shaded = notes.trail_canopy(0)
  for move in moves {
    match move {
      :grow(owner, x, y) => shaded.grow(owner, Cell(x, y))
      :prune(owner, x, y) => shaded.prune(owner, Cell(x, y))
    }
  }

  notes.note(:trail(0), shaded)
  expect json.decode<Journal>(json.encode(notes)).trail_canopy(0) == shaded
}

test "cells that break a rule are dropped from a damaged save" {
  var notes = Journal()
  crowns: List<List<Cell>> = [[Cell(0, 0), Cell(Int.max_value(), 1)], [], [], [Cell(1, 1)]]
  grove = SavedGrove { side: 4, trees: trail.stops[0].grove.trees }
  notes.entries["First Light"] = Entry { grove, crowns, was_solved: false }
  expect notes.trail_canopy(0).is_bare()
}

test "a save of a grove that has since been changed is left aside" {
  var notes = Journal()
  notes.note(:trail(0), Canopy(trail.stops[1].grove))
  expect notes.trail_canopy(0) == Canopy(trail.stops[0].grove)
}

test "a flawed wild grove is left aside, and the rest of its save is kept" {
  headwind = sample_saves.entry("Headwind", 4, [(0, 1, 4, "right"), (3, 2, 3, "left")])
  notes = json.decode<Journal>(sample_saves.at_copse([
    sample_saves.flawed_copse(each(sample_saves.Flaw.all)),
    headwind,
  ]))
  expect notes.canopy_at(:wild(:copse)) is none
  expect notes.canopy_at(:trail(1)) == Canopy(trail.stops[1].grove)
}

// Each text that has one of this one's values, at any depth, replaced by the junk or left out.
fn damaged(text: Str, junk: Str) -> List<Text> {
  var texts: List<Text> = [junk]
  if json.try_decode<Map<Text, RawJson>>(text) is some(members) {
    for name, value in members {
      var changed = copy members
      for other in damaged(value.text(), junk) {
        changed[name] = raw(other)
        texts.push(json.encode(changed))
      }

      changed.swap_remove(name)
      texts.push(json.encode(changed))
    }
  } else if json.try_decode<List<RawJson>>(text) is some(items) {
    for at, value in items {
      var changed = copy items
      for other in damaged(value.text(), junk) {
        changed[at] = raw(other)
        texts.push(json.encode(changed))
      }

      changed.remove(at)
      texts.push(json.encode(changed))
    }
  }

  texts
}

fn raw(text: Str) -> RawJson { RawJson.read_json(text) else panic("it isn't JSON") }

test "damage anywhere in one part of a save leaves every other part as it was" (
  sample: json.Sample,
) {
  solved = reasoning.work_out(Canopy(trail.stops[0].grove)).canopy
  var begun = Canopy(trail.stops[1].grove), notes = Journal()
  begun.grow(0, Cell(0, 0))
  notes.note(:trail(0), solved)
  notes.note(:trail(1), begun)

  text = json.encode(notes)
  entry = notes.entries["First Light"]
  (name, sound) = each(
    ("place", json.encode(notes.place)),
    ("First Light", json.encode(entry)),
    ("grove", json.encode(entry.grove)),
    ("crowns", json.encode(entry.crowns)),
    ("was_solved", json.encode(true)),
  )

  expect text.contains("\"{name}\":{sound}")
  for value in damaged(sound, sample.tree().json()) {
    kept = Journal.read(text.replace("\"{name}\":{sound}", "\"{name}\":{value}"))
      else panic("the whole save was lost")
    expect kept.canopy_at(:trail(1)) == begun and not kept.was_solved(:trail(1))
    if name != "place" { expect kept.place == :trail(1) }
    if name is not ("First Light" | "was_solved") { expect kept.was_solved(:trail(0)) }
    if name is "place" | "was_solved" { expect kept.canopy_at(:trail(0)) == solved }
    expect kept.trail_canopy(0).grove() == trail.stops[0].grove
  }
}

test "a planted grove comes back from a save, solved or not, but only as its own spread" {
  (spread, saved_as) = (each(Spread.all), each(Spread.all))
  bare = Canopy(planting.plant(spread, 1))
  for shaded in [bare, reasoning.work_out(bare).canopy] {
    var notes = Journal()
    notes.note(:wild(saved_as), shaded)
    restored = json.decode<Journal>(json.encode(notes)).canopy_at(:wild(saved_as))
    expect restored == if saved_as == spread { some(shaded) } else { none }
  }
}

test "no two places are saved under one title" {
  titles = trail.stops.map(stop => stop.name) + Spread.all.map(it => Place.wild(it).title())
  expect Set.of(titles).size == titles.size
}

test "an old save's ticks stay on the groves that weren't redrawn, and on no others" {
  old_names = """
    First Light, Headwind, Over the Edge, Close Quarters, After You, Crosswinds, Fern Hollow
    Wren’s Window, Dappled Path, The Narrows, Long Shadows, Thrush Song, Blue Rivers, Squall Line
    Green Cathedral, Owl’s Parliament, Old Growth, Heartwood
    """
  titles = old_names.replace("\n", ", ").split_text(", ").list()
  entries = titles.map(title => sample_saves.entry(title, 4, [], was_solved: true))
  notes = Journal.read(sample_saves.at_first_light(entries)) else panic("the save was lost")
  unticked =
    List.filled_by(18, i => i + 1).filter(number => not notes.was_solved(:trail(number - 1)))
  expect unticked == [4, 6, 7, 8, 9, 10, 12, 13, 16] and notes.stops_solved() == 9
}
