// What the picture has to leave in view.
import test_tabs { wait }
import ./player { Player, resume, start }

with test_tabs

// A coarse print of the patch round a point, with "#" wherever it's dark.
fn print_of(you: Player, x: F64, y: F64) -> Text {
  wait(1s)
  dots = List.filled_by(30, i => you.color(x + F64(i % 5) * 0.022, y + F64(i / 5) * 0.026 - 0.065))
  dots.map(dot => if dot.g < 150 { "#" } else { "." }).join("")
}

fn likeness(one: Str, other: Str) -> Int {
  List.filled_by(one.size, i => one[i] == other[i]).count(it => it)
}

// The digit on the tag of a trunk in a 4×4 grove.
fn tag_print(you: Player, x: Int, y: Int) -> Text { print_of(you, F64(x) + 0.04, F64(y) + 0.35) }

fn has_tag(you: Player, x: F64, y: F64) -> Bool {
  wait(1s)
  seen = you.color(x - 0.12, y - 0.06)
  (seen.r, seen.g, seen.b) == (0x1b, 0x3a, 0x57)
}

test "an unfinished trunk shows how many cells it lacks, and keeps its number" {
  set_time_limit(240s)

  // Trees that lack 1, 2 and 3 cells show what those digits look like.
  you = resume(0, "..../b.a./b.../..c.")
  digits = [tag_print(you, 0, 2), tag_print(you, 2, 1), tag_print(you, 2, 3)]
  you.go_to("Headwind")
  (number, bare) = (print_of(you, -0.04, 1.0), tag_print(you, 0, 1))
  you.drag([(0, 1), (0, 2), (1, 2)])
  for (seen, lacks) in [(bare, 3), (tag_print(you, 0, 1), 1)] {
    expect digits.find_max_by(digit => likeness(digit, seen)) == lacks - 1
  }

  expect print_of(you, -0.04, 1.0) == number and has_tag(you, 0.0, 1.35)
  you.tap(0, 0)
  expect not has_tag(you, 0.0, 1.35)
}

test "a tag keeps clear of its trunk's arrow, and goes with it in a gust" {
  you = start()
  you.go_to("Over the Edge")
  expect has_tag(you, 3.0, 1.65) and not has_tag(you, 3.0, 2.35)
  you.tab.key_down("space")
  expect has_tag(you, 3.0, 2.65) and has_tag(you, 0.0, 0.35)
}
