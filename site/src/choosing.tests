// Choosing a grove, by one press or two.
import test_tabs { css, wait }
import ./player { Player, Pointer, start, start_on_touch_screen }
import ./rules/trail

with test_tabs

fn choose_twice(you: Player, pointer: Pointer, grove: Str) {
  you.tab.click("Groves")
  spot = you.aim_at(grove)
  you.press_spot(pointer, spot)
  wait(150ms)
  you.press_spot(pointer, spot)
}

test "a double click opens a grove as it was left, and a tap a second later prunes" {
  set_time_limit(120s)
  you = Player { ..start(), side: 6 }
  you.go_to("Lean Season")
  you.drag([(1, 1), (1, 2), (0, 2)])
  news = you.news()
  you.go_to("First Light")
  choose_twice(you, :mouse, "Lean Season")
  expect you.tally().starts_with("oak 3/6") and you.news() == news
  you.tab.reload()
  expect you.tally().starts_with("oak 3/6")
  you.go_to("First Light")
  you.go_to("Lean Season")
  wait(1s)
  you.tap(1, 2)
  expect you.tally().starts_with("oak 1/6")
}

test "a double click doesn't cost a grove its Redo" {
  set_time_limit(120s)
  you = start()
  you.go_to("Over the Edge")
  you.drag([(3, 2), (3, 0)])
  you.tab.click("Undo")
  you.go_to("First Light")
  choose_twice(you, :mouse, "Over the Edge")
  expect you.tally() == "oak 1/3 ←, ginkgo 1/4 ↓, pine 1/3 ↑" and you.tab.is_disabled("Undo")
  you.tab.click("Redo")
  expect you.tally() == "oak 1/3 ←, ginkgo 3/4 ↓, pine 1/3 ↑"
}

test "on a phone, a double tap opens each grove of the trail bare, and the wind never blows" {
  set_time_limit(120s)
  you = start_on_touch_screen(390, 664)
  for stop in trail.stops {
    always(
      () => you.tab.attribute(css("button.wind"), "aria-pressed") == "false",
      () => choose_twice(you, :finger, stop.name),
    )

    missing = stop.grove.trees.sum(tree => tree.size - 1)
    expect you.tab.texts(css("h2")) == [stop.name]
    expect you.news() == ["{missing} cells left to shade."] and you.tab.is_disabled("Undo")
    wait(500ms)
  }
}
