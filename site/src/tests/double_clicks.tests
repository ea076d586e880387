// Choosing a grove, by one press or two.
import random
import test_tabs { BoundingBox, css, wait }
import ../rules/reasoning
import ../rules/trail
import ../test_helpers/player { Player, Pointer, start, start_in, start_on_touch_screen }
import ../test_helpers/sketches

with test_tabs

fn choose_twice(you: Player, pointer: Pointer, grove: Str) {
  you.tab.click("Groves")
  spot = you.aim_at(grove)
  you.press_spot(pointer, spot)
  wait(150ms)
  you.press_spot(pointer, spot)
}

test "a double click opens a grove as it was left, and a tap a second later prunes" {
  set_time_limit(120s)
  you = start_in("Lean Season")
  you.drag([(1, 1), (1, 2), (0, 2)])
  news = you.news()
  you.go_to("First Light")
  choose_twice(you, :mouse, "Lean Season")
  expect you.tally().starts_with("oak 3/6") and you.news() == news
  you.tab.reload()
  expect you.tally().starts_with("oak 3/6")
  you.go_to("First Light")
  you.go_to("Lean Season")
  wait(1s)
  you.tap(1, 2)
  expect you.tally().starts_with("oak 1/6")
}

test "a double click doesn't cost a grove its Redo" {
  set_time_limit(120s)
  you = start_in("Over the Edge")
  you.drag([(3, 2), (3, 0)])
  you.tab.click("Undo")
  you.go_to("First Light")
  choose_twice(you, :mouse, "Over the Edge")
  expect you.tally() == "oak 1/3 ←, ginkgo 1/4 ↓, pine 1/3 ↑" and you.tab.is_disabled("Undo")
  you.tab.click("Redo")
  expect you.tally() == "oak 1/3 ←, ginkgo 3/4 ↓, pine 1/3 ↑"
}

test "on a phone, a double tap opens each grove of the trail bare, and the wind never blows" {
  set_time_limit(120s)
  you = start_on_touch_screen(390, 664)
  for stop in trail.stops {
    always(() => not you.feels_wind(), () => choose_twice(you, :finger, stop.name))

    missing = stop.grove.trees.sum(tree => tree.size - 1)
    expect you.tab.texts(css("h2")) == [stop.name]
    expect you.news() == ["{missing} cells left to shade."] and you.tab.is_disabled("Undo")
    wait(500ms)
  }
}

// All that a press could change.
fn state_of(you: Player) -> (Text, List<Text>, Text?) {
  (you.tab.screen(), you.chosen(), you.saved_text())
}

// Presses as `press_spot` does, and says whether that changed anything, even while it was held.
fn has_effect(you: Player, pointer: Pointer, spot: (F64, F64), held_for: Duration = 0s) -> Bool {
  before = state_of(you)
  you.hold_spot(pointer, spot)
  wait(held_for)
  meanwhile = state_of(you)
  you.lift(pointer)
  meanwhile != before or state_of(you) != before
}

test "a press does nothing just if it begins within half a second and 30 pixels of the choice" {
  set_time_limit(120s)
  pointer = each(Pointer.mouse, Pointer.finger)
  you = start()
  for (delay, dx, dy, works) in [
    (0ms, 0.0, 0.0, false),
    (490ms, 0.0, 0.0, false),
    (510ms, 0.0, 0.0, true),
    (490ms, -29.0, 0.0, false),
    (150ms, 21.0, 21.0, false),
    (150ms, 22.0, 22.0, true),
    (0ms, 31.0, 0.0, true),
    (0ms, 0.0, -31.0, true),
  ] {
    // This grove's button lies well inside its frame, where any press has an answer.
    you.go_to("First Light")
    wait(1s)
    you.tab.click("Groves")
    (x, y) = you.aim_at("Lean Season")
    you.press_spot(pointer, (x, y))
    wait(delay)
    expect (delay, dx, dy, has_effect(you, pointer, (x + dx, y + dy), held_for: 1s))
      == (delay, dx, dy, works)
  }
}

test "keys work at once, and a grove that's chosen by a key holds up no press" {
  set_time_limit(120s)
  you = start()
  you.tab.click("Groves")
  spot = you.aim_at("Lean Season")
  you.press_spot(:mouse, spot)
  expect not has_effect(you, :mouse, spot)
  you.tab.press_in("Room", "enter")
  expect you.tab.attribute("Room", "aria-pressed") == "true"
  you.tab.press("h")
  expect you.tab.is_visible(css(".hint"))

  wait(1s)
  you.tab.press("g")
  you.tab.press_in("Lean Season", "enter")
  expect has_effect(you, :mouse, spot)
}

test "the rule holds in a dialog that a key has just opened, whose other presses work" {
  set_time_limit(120s)
  you = start()
  you.tab.click("Groves")
  spot = you.aim_at("Lean Season")
  you.press_spot(:mouse, spot)
  for (key, closer) in [("g", "Close"), ("?", "Back to the trees")] {
    you.tab.press(key)
    expect not has_effect(you, :mouse, spot)
    you.tab.click(closer)
    expect not you.tab.is_visible(css("dialog"))
    you.tab.press(key)
    you.press_spot(:mouse, (20.0, 400.0))
    expect not you.tab.is_visible(css("dialog"))
  }
}

fn shared_spot(boxes: [BoundingBox]) -> (F64, F64)? {
  left = try boxes.map(box => box.x).max()
  right = try boxes.map(box => box.x + box.width).min()
  top = try boxes.map(box => box.y).max()
  bottom = try boxes.map(box => box.y + box.height).min()
  if right - left < 4.0 or bottom - top < 4.0 { return none }
  (((left + right) / 2.0).round(), ((top + bottom) / 2.0).round())
}

test "a second press does nothing, whichever of the page's controls lies under it" {
  set_time_limit(120s)
  (pointer, width, height) =
    each((Pointer.mouse, 390, 664), (Pointer.finger, 390, 664), (Pointer.mouse, 800, 600))
  you = start()
  you.tab.resize(width, height)
  you.shade_every_grove(bare => {
    var rng = random.new(1)
    sketches.muddled(bare.grove(), 200, edit rng)
  })

  undo = you.tab.bounding_box("Undo")
  var tried = 0
  for control in you.tab.bounding_boxes(css("main button, canvas")) {
    you.tab.press("g")
    dialog = you.tab.bounding_box(css("dialog"))
    choices = you.tab.bounding_boxes(css(".stop, .wilds button"))
    spot = choices.filter_map(choice => shared_spot([dialog, choice, control])).first() else {
      you.tab.press("escape")
      continue
    }

    you.press_spot(pointer, spot)
    expect not you.tab.is_visible(css("dialog"))

    // Keys take no time, and these leave Undo or else Redo and Clear with something to do.
    you.tab.press_in("Clear", "enter")
    if not control.overlaps(undo) { you.tab.press("ctrl+z") }
    expect (spot, has_effect(you, pointer, spot, held_for: 1s)) == (spot, false)
    if control.overlaps(undo) { you.tab.press("ctrl+z") }
    tried += 1
  }

  expect tried >= 5
}

test "a double press on the button that leads on opens one grove, and leaves it as it was" {
  set_time_limit(120s)
  you = start()
  you.shade_every_grove(bare => reasoning.work_out(bare).canopy)
  for pointer in Pointer.all {
    for (from, button, to) in [
      ("Over the Edge, solved", "Next grove", "Unseen Fence"),
      ("Heartwood, solved", "Leave the trail", "An Unmapped Wildwood"),
    ] {
      you.go_to(from)
      wait(1s)
      spot = you.aim_at(button)
      you.press_spot(pointer, spot)
      wait(150ms)
      expect not has_effect(you, pointer, spot) and you.tab.texts(css("h2")) == [to]
    }
  }
}
