// What's remembered between visits: where the player is, and how each grove was left.
import json { Json, RawJson }
import ./canopy { Canopy }
import ./crown { Tree }
import ./grid { Cell }
import ./grove { Grove, Side }
import ./planting { Spread }
import ./trail

pub type StopIndex = Int where 0 <= it < trail.stops.size

// There's one wild grove of each spread at a time.
pub type Place = trail(StopIndex) | wild(Spread)
pub Place is Json

pub fn Place.title(self) -> Text {
  match self {
    :trail(index) => trail.stops[index].name
    :wild(spread) => "An Unmapped {spread.title}"
  }
}

// Whether this grove may be played here.
pub fn Place.admits(self, grove: Grove) -> Bool {
  match self {
    :trail(index) => grove == trail.stops[index].grove
    :wild(spread) => spread.admits(grove)
  }
}

// A grove as a save has it, which may break a Grove's rules.
data SavedGrove { side: Int, trees: List<Tree> }
SavedGrove is Json

// Stands in for a grove that can't be read. No place admits it.
const lost_grove = SavedGrove { side: 0, trees: [] }

data Entry { grove: SavedGrove, crowns: List<List<Cell>>, was_solved: Bool }
Entry is Json

pub type Journal { pub readonly place: Place = :trail(0), entries: Map<Text, Entry> = Map() }
pub Journal is Json

pub fn Journal.new() -> Journal { Journal {} }

pub fn Journal.read(text: Str) -> Journal? { json.try_decode<Journal>(text) else salvage(text) }

// Reads a save a part at a time, so that one which is damaged doesn't take the others with it.
fn salvage(text: Str) -> Journal? {
  var notes = Journal { place: member<Place>(text, "place") else :trail(0) }
  for title, entry in try member<Map<Text, RawJson>>(text, "entries") {
    notes.entries[title] = Entry {
      grove: member<SavedGrove>(entry.text(), "grove") else lost_grove,
      crowns: member<List<List<Cell>>>(entry.text(), "crowns") else [],
      was_solved: member<Bool>(entry.text(), "was_solved") else false,
    }
  }

  notes
}

// There's none if the object lacks that member, or it's damaged.
fn member<T: Json + Owned>(object: Str, name: Str) -> T? {
  members = try json.try_decode<Map<Text, RawJson>>(object)
  json.try_decode<T>((try members.get(name)).text())
}

// A grove that has been solved once still counts if it's cleared to be played again.
pub fn Journal.was_solved(self, place: Place) -> Bool {
  @entries.get(place.title())?.was_solved else false
}

pub fn Journal.stops_solved(self) -> Int {
  trail.stops.count(stop => @entries.get(stop.name)?.was_solved else false)
}

pub fn Journal.note(edit self, place: Place, canopy: Canopy) {
  // Playing one grove costs nothing in another.
  claim every title: Text {
    if title != place.title() { @entries.get(title) == old @entries.get(title) }
  }

  // Only a solution earns a tick, and nothing takes it away.
  claim @was_solved(place) == (old @was_solved(place) or canopy.is_solution())
  claim @place == place

  was_solved = @was_solved(place) or canopy.is_solved()
  crowns = canopy.crowns.map(crown => crown.cells)
  grove = SavedGrove { side: canopy.side, trees: canopy.crowns.map(crown => crown.tree) }
  @entries[place.title()] = Entry { grove, crowns, was_solved }
  @place = place
}

// The canopy as it was left. It's grown again move by move, so a damaged save can't break a rule.
// There's none if the saved grove doesn't belong in that place.
pub fn Journal.canopy_at(self, place: Place) -> Canopy? {
  claim if result is some(canopy) and place is :trail(index) {
    canopy.is_of(trail.stops[index].grove)
  }

  claim if result is some(canopy) and place is :wild(spread) {
    any grove: Grove {
      canopy.is_of(grove) and spread.admits(grove) and spread.is_fair(grove)
    }
  }

  entry = try @entries.get(place.title())
  set = try Grove.of(try Side.of(entry.grove.side), entry.grove.trees)
  if not place.admits(set) { return none }
  var regrown = Canopy(set)
  for owner, cells in entry.crowns.first_items(set.trees.size) {
    for cell in cells { regrown.grow(owner, cell) }
  }

  regrown
}

pub fn Journal.trail_canopy(self, index: StopIndex) -> Canopy {
  claim result.is_of(trail.stops[index].grove)

  @canopy_at(:trail(index)) else Canopy(trail.stops[index].grove)
}
