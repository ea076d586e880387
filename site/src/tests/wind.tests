// Holding the wind, by key, mouse and touch.
import random
import test_tabs { css }
import ../test_helpers/player { Player, start }

with test_tabs

test "holding Space moves each crown one cell along its arrow, until it's let go" {
  you = start()
  you.tap(3, 3)
  you.tab.key_down("space")
  expect you.sees() == "..../...o/.g../...p"
  expect you.picture().foliage_at(4.0, 3.0) == "p"
  you.tab.key_up("space")
  expect you.sees() == "..../..o./g.../..pp"
}

test "the wind's button blows until it's let go, even if the pointer has slid off it" {
  you = start()
  you.tab.hover("Hold for wind")
  you.tab.pointer_down()
  you.point_at(0, 1)
  expect you.sees() == "..../...o/.g../...p"
  you.tab.pointer_up()
  expect you.sees() == "..../..o./g.../..p."
}

test "the wind drops each time that the window loses the focus, however it was held" {
  you = start()
  you.tab.key_down("space")
  expect you.sees() == "..../...o/.g../...p"
  you.look_away()
  expect you.sees() == "..../..o./g.../..p."

  you.tab.hover("Hold for wind")
  you.tab.pointer_down()
  expect you.sees() == "..../...o/.g../...p"
  you.look_away()
  expect you.sees() == "..../..o./g.../..p."
}

test "Enter holds the wind's button until the key comes up or the focus moves on" {
  you = start()
  you.tab.focus("Hold for wind")
  you.tab.key_down("enter")
  expect you.feels_wind()
  if each(true, false) { you.tab.key_up("enter") } else { you.tab.focus("Room") }
  expect not you.feels_wind()
}

test "an interrupted touch lets go of the wind's button" {
  you = start()
  you.tab.finger_down(css("button.wind"), 20.0, 20.0)
  expect you.feels_wind()
  you.tab.cancel_touch()
  expect not you.feels_wind()
}

test "the wind blows until both Space and the button are let go" {
  you = start()
  you.tab.hover("Hold for wind")
  you.tab.pointer_down()
  you.tab.press("space")
  expect you.feels_wind()
  you.tab.pointer_up()
  expect not you.feels_wind()
}

test "the wind goes on while the mouse holds its button, even if the focus moves" {
  you = start()
  you.tab.hover("Hold for wind")
  you.tab.pointer_down()
  you.tab.press("up")
  expect you.feels_wind()
}

type Holder = space | enter | mouse | thumb | finger

fn put_down(you: Player, holder: Holder) {
  match holder {
    :space => you.tab.key_down("space")
    :enter => {
      you.tab.focus("Hold for wind")
      you.tab.key_down("enter")
    }
    :mouse => {
      you.tab.hover("Hold for wind")
      you.tab.pointer_down()
    }
    :thumb => you.tab.finger_down(css("button.wind"), 20.0, 20.0, finger: 1)
    :finger => you.tab.finger_down(css("button.wind"), 80.0, 20.0, finger: 2)
  }
}

fn lift(you: Player, holder: Holder) {
  match holder {
    :space | :enter => you.tab.key_up(holder.name)
    :mouse => you.tab.pointer_up()
    :thumb => you.tab.finger_up(finger: 1)
    :finger => you.tab.finger_up(finger: 2)
  }
}

test "the wind blows just while something holds it, in whatever order they come and go" {
  set_time_limit(120s)
  you = start()
  var rng = random.new(1)
  for _ in 0..20 {
    var holders = rng.sample(Holder.all, rng.between(2, 4))
    for holder in holders {
      put_down(you, holder)
      expect you.feels_wind()
    }

    rng.shuffle(edit holders)
    while holders.pop() is some(holder) {
      lift(you, holder)
      expect you.feels_wind() == not holders.is_empty()
    }
  }
}
