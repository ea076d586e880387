// Helpers that work the page as a player does. A cell is always (x, y), from 0 at the top left,
// though the page's own sentences give a row and then a column, from 1.
import json
import test_tabs { BrowserTab, css, open_blank_tab, open_tab, wait }
import ../rules/canopy { Canopy }
import ../rules/journal { Journal, Place, StopIndex }
import ../rules/planting
import ../rules/trail
import ./pictures { Picture }
import ./sketches

// It's spelled here and not taken from the page, since a change to it would lose everyone's save.
const save_key = "shy-treetops"

pub data Player { tab: BrowserTab }

pub fn start() -> Player {
  tab = open_tab("/")
  tab.set_frame_rate(4)
  Player { tab }
}

pub fn start_in(grove: Str) -> Player {
  you = start()
  you.go_to(grove)
  you
}

// The player has filled First Light's ginkgo, and is in Headwind, where the oak has one leaf.
pub fn start_after_two_drags() -> Player {
  you = start()
  you.drag([(0, 2), (0, 0)])
  you.go_to("Headwind")
  you.drag([(0, 1), (0, 0)])
  expect you.tally() == "oak 2/4 →, ginkgo 1/3 ←"
  you
}

pub fn start_on_touch_screen(width: Int, height: Int) -> Player {
  tab = open_blank_tab()
  tab.add_touch_screen()
  tab.resize(width, height)
  tab.visit("/")
  tab.set_frame_rate(4)
  Player { tab }
}

// Starts from a save in which this grove of the trail is open, with the rows that `shading` gives.
pub fn resume(index: StopIndex, rows: Str) -> Player {
  var notes = Journal()
  notes.note(:trail(index), sketches.shaded_as(trail.stops[index].grove, rows))
  start_from(json.encode(notes))
}

pub fn start_from(save: Str) -> Player {
  you = start()
  you.store_save(save)
  you.tab.reload()
  you
}

// Reloads from a save in which every grove is shaded as `shade` says.
pub fn Player.shade_every_grove(self, shade: fn(Canopy) -> Canopy) {
  var notes = Journal()
  for spread in planting.Spread.all {
    notes.note(:wild(spread), shade(Canopy(planting.plant(spread, 1))))
  }

  for index in reverse 0..trail.stops.size {
    notes.note(:trail(index), shade(Canopy(trail.stops[index].grove)))
  }

  @store_save(json.encode(notes))
  @tab.reload()
}

// The page hears of it as it would of another tab's save.
pub fn Player.store_save(self, text: Str) { @tab.store(:local, save_key, text) }

pub fn Player.saved_text(self) -> Text? { @tab.stored(:local, save_key) }

pub fn Player.saved_notes(self) -> Journal {
  json.decode<Journal>(@saved_text() else panic("nothing is saved"))
}

pub fn Player.saved_copse(self) -> Canopy {
  @saved_notes().canopy_at(:wild(:copse)) else panic("no copse is saved")
}

pub fn Player.title(self) -> Text { @tab.texts(css(".about h2"))[0] }

// The canvas as it's now laid out. It's stale once the window or the grove has changed.
pub fn Player.picture(self) -> Picture {
  Picture { tab: @tab, box: @tab.bounding_box(css("canvas")), side: side_of(@title()) }
}

fn side_of(title: Str) -> Int {
  if trail.stops.first_where(it => it.name == title) is some(stop) { return stop.grove.side }
  spread = planting.Spread.all.first_where(it => Place.wild(it).title() == title)
    else panic("no grove is called {title}")
  spread.side
}

pub fn Player.point_at(self, x: Int, y: Int) {
  (left, top) = @picture().pixel(F64(x), F64(y))
  @tab.point_at(css("canvas"), left, top)
}

pub fn Player.touch(self, x: Int, y: Int, finger: Int = 1) {
  (left, top) = @picture().pixel(F64(x), F64(y))
  @tab.finger_down(css("canvas"), left, top, finger: finger)
}

pub fn Player.slide(self, x: Int, y: Int, finger: Int = 1) {
  (left, top) = @picture().pixel(F64(x), F64(y))
  @tab.finger_move(css("canvas"), left, top, finger: finger)
}

// Presses on the first cell and goes through the rest, without letting go.
pub fn Player.hold(self, cells: [(Int, Int)]) {
  for i, (x, y) in cells {
    @point_at(x, y)
    if i == 0 { @tab.pointer_down() }
  }
}

pub fn Player.drag(self, cells: [(Int, Int)]) {
  @hold(cells)
  @tab.pointer_up()
}

pub fn Player.tap(self, x: Int, y: Int) { @drag([(x, y)]) }

pub type Pointer = mouse | finger

// Scrolls to the target if need be, and returns where its middle is in the window.
pub fn Player.aim_at(self, target: Str) -> (F64, F64) {
  @tab.hover(target)
  box = @tab.bounding_box(target)
  ((box.x + box.width / 2.0).round(), (box.y + box.height / 2.0).round())
}

// Presses a spot in the window, whatever is there, without letting go.
pub fn Player.hold_spot(self, pointer: Pointer, spot: (F64, F64)) {
  layer = css(if @tab.is_visible(css("dialog")) { "dialog" } else { "html" })
  box = @tab.bounding_box(layer)
  (x, y) = (spot.0 - box.x, spot.1 - box.y)
  match pointer {
    :mouse => {
      @tab.point_at(layer, x, y)
      @tab.pointer_down()
    }
    :finger => @tab.finger_down(layer, x, y)
  }
}

pub fn Player.lift(self, pointer: Pointer) {
  if pointer == :mouse { @tab.pointer_up() } else { @tab.finger_up() }
}

pub fn Player.press_spot(self, pointer: Pointer, spot: (F64, F64)) {
  @hold_spot(pointer, spot)
  @lift(pointer)
}

pub fn Player.solve_first_grove(self) {
  @drag([(0, 2), (0, 0)])
  @drag([(2, 1), (2, 0), (3, 0)])
  @drag([(1, 3), (3, 3), (3, 2)])
}

// It then waits, so that the next press isn't taken for the rest of a double click.
pub fn Player.go_to(self, grove: Str) {
  @tab.click("Groves")
  @tab.click(grove)
  wait(510ms)
}

// Goes to another window and back, so that this one loses the focus. Whatever was held is never
// reported to have been let go.
pub fn Player.look_away(self) {
  @tab.hide()
  @tab.show()
}

pub fn Player.tally(self) -> Text { @tab.texts(css(".tally li")).join(", ") }

pub fn Player.chosen(self) -> List<Text> { @tab.texts(css(".tally .chosen")) }

pub fn Player.cursor(self) -> Text { @tab.texts(css("#cursor")).join("") }

// What the cursor says after these keys, which have spaces between them.
pub fn Player.cursor_after(self, keys: Str) -> Text {
  for key in keys.words() { @tab.press(key) }

  @cursor()
}

pub fn Player.has_no_steps(self) -> Bool { @tab.is_disabled("Undo") and @tab.is_disabled("Redo") }

pub fn Player.feels_wind(self) -> Bool {
  pressed = @tab.attribute(css("button.wind"), "aria-pressed")
  if pressed != "true" and pressed != "false" { panic("the wind's button has no state") }
  pressed == "true"
}

pub fn Player.news(self) -> List<Text> { @tab.texts(css(".news p")) }

// The picture, once whatever was growing or gliding has come to rest.
pub fn Player.look(self) -> Picture {
  wait(1s)
  @picture()
}

pub fn Player.sees(self) -> Text { @look().crowns() }

pub fn Player.wind_marks(self) -> List<(Int, Int)> { @look().wind_marks() }
