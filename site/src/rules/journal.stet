// What's remembered between visits: where the player is, and how each grove was left.
import json { Json, RawJson }
import ./canopy { Canopy }
import ./crown { Tree }
import ./grid { Cell }
import ./grove { Grove, Side }
import ./planting { Spread }
import ./trail

pub type StopIndex = Int where 0 <= it < trail.stops.size

// There's one wild grove of each spread at a time.
pub type Place = trail(StopIndex) | wild(Spread)
pub Place is Json

pub fn Place.title(self) -> Text {
  match self {
    :trail(index) => trail.stops[index].name
    :wild(spread) => "An Unmapped {spread.title}"
  }
}

// Whether this grove may be played here.
pub fn Place.admits(self, grove: Grove) -> Bool {
  match self {
    :trail(index) => grove == trail.stops[index].grove
    :wild(spread) => spread.admits(grove)
  }
}

// A grove as a save has it, which may break a Grove's rules.
data SavedGrove { side: Int, trees: List<Tree> }
SavedGrove is Json

// Stands in for a grove that can't be read. No place admits it.
const lost_grove = SavedGrove { side: 0, trees: [] }

data Entry { grove: SavedGrove, crowns: List<List<Cell>>, was_solved: Bool }
Entry is Json

pub type Journal { pub readonly place: Place = :trail(0), entries: Map<Text, Entry> = Map() }
pub Journal is Json

pub fn Journal.new() -> Journal { Journal {} }

pub fn Journal.read(text: Str) -> Journal? { json.try_decode<Journal>(text) else salvage(text) }

// Reads a save a part at a time, so that one which is damaged doesn't take the others with it.
fn salvage(text: Str) -> Journal? {
  var notes = Journal { place: member<Place>(text, "place") else :trail(0) }
  for title, entry in try member<Map<Text, RawJson>>(text, "entries") {
    notes.entries[title] = Entry {
      grove: member<SavedGrove>(entry.text(), "grove") else lost_grove,
      crowns: member<List<List<Cell>>>(entry.text(), "crowns") else [],
      was_solved: member<Bool>(entry.text(), "was_solved") else false,
    }
  }

  notes
}

// There's none if the object lacks that member, or it's damaged.
fn member<T: Json + Owned>(object: Str, name: Str) -> T? {
  members = try json.try_decode<Map<Text, RawJson>>(object)
  json.try_decode<T>((try members.get(name)).text())
}

// A grove that has been solved once still counts if it's cleared to be played again.
pub fn Journal.was_solved(self, place: Place) -> Bool {
  @entries.get(place.title())?.was_solved else false
}

pub fn Journal.stops_solved(self) -> Int {
  trail.stops.count(stop => @entries.get(stop.name)?.was_solved else false)
}

pub fn Journal.note(edit self, place: Place, canopy: Canopy) {
  // Playing one grove costs nothing in another.
  claim every title: Text {
    if title != place.title() { @entries.get(title) == old @entries.get(title) }
  }

  // Only a solution earns a tick, and nothing takes it away.
  claim @was_solved(place) == (old @was_solved(place) or canopy.is_solution())
  claim @place == place and @remembers(place, canopy)

  was_solved = @was_solved(place) or canopy.is_solved()
  crowns = canopy.crowns.map(crown => crown.cells)
  grove = SavedGrove { side: canopy.side, trees: canopy.crowns.map(crown => crown.tree) }
  @entries[place.title()] = Entry { grove, crowns, was_solved }
  @place = place
}

pub spec fn Journal.remembers(self, place: Place, canopy: Canopy) -> Bool {
  entry = @entries.get(place.title()) else return false
  entry.grove.side == canopy.side
    and entry.grove.trees == canopy.grove().trees
    and are_cells_of(canopy, entry.crowns)
}

spec fn are_cells_of(canopy: Canopy, crowns: [List<Cell>]) -> Bool {
  crowns.size == canopy.crowns.size and every i, crown in canopy.crowns { crowns[i] == crown.cells }
}

// The canopy as it was left. It's grown again move by move, so a damaged save can't break a rule.
// There's none if the saved grove doesn't belong in that place.
pub fn Journal.canopy_at(self, place: Place) -> Canopy? {
  claim if result is some(canopy) and place is :trail(index) {
    canopy.is_of(trail.stops[index].grove)
  }

  claim if result is some(canopy) and place is :wild(spread) {
    any grove: Grove {
      canopy.is_of(grove) and spread.admits(grove) and spread.is_fair(grove)
    }
  }

  // No leaf is lost.
  claim every left: Canopy {
    if @remembers(place, left) and place.admits(left.grove()) { result == left }
  }

  entry = try @entries.get(place.title())
  set = try Grove.of(try Side.of(entry.grove.side), entry.grove.trees)
  if not place.admits(set) { return none }
  regrow(set, entry.crowns)
}

fn regrow(grove: Grove, crowns: [List<Cell>]) -> Canopy {
  claim result.is_of(grove)
  claim every left: Canopy {
    if left.is_of(grove) and are_cells_of(left, crowns) { result == left }
  }

  var regrown = Canopy(grove)
  for owner, cells in crowns.first_items(grove.trees.size) {
    invariant every left: Canopy {
      if left.is_of(grove) and are_cells_of(left, crowns) { is_partway(regrown, left, owner, 1) }
    }

    for at, cell in cells {
      invariant every left: Canopy {
        if left.is_of(grove) and are_cells_of(left, crowns) {
          is_partway(regrown, left, owner, max(at, 1))
        }
      }

      regrown.grow(owner, cell)
    }
  }

  regrown
}

// The crowns before the owner's are whole, it has `count` cells, and the rest are bare.
spec fn is_partway(regrown: Canopy, left: Canopy, owner: Int, count: Int) -> Bool {
  regrown.side == left.side
    and regrown.crowns.size == left.crowns.size
    and every i, crown in regrown.crowns {
      whole = left.crowns[i]
      size = if i < owner { whole.cells.size } else if i == owner { count } else { 1 }
      crown.tree == whole.tree
        and crown.cells.size == size
        and size <= whole.cells.size
        and every at, cell in crown.cells { cell == whole.cells[at] }
    }
}

pub fn Journal.trail_canopy(self, index: StopIndex) -> Canopy {
  claim result.is_of(trail.stops[index].grove)

  @canopy_at(:trail(index)) else Canopy(trail.stops[index].grove)
}
