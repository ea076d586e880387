import test_tabs { css, open_tab, wait }

with test_tabs

test "the first grove is drawn against the sky" {
  tab = open_tab("/")
  wait(100ms)
  expect tab.texts(css("h2")) == ["First Light"]
  box = tab.bounding_box(css("canvas"))
  sky = tab.color_at(css("canvas"), box.width / 2.0, box.height / 2.0)
  expect sky.b > 200 and sky.b > sky.r
}

test "random clicks and keys don't break the page" {
  set_time_limit(120s)
  tab = open_tab("/")
  tab.set_frame_rate(1)
  tab.run_random_steps(40)
  expect tab.count(css("canvas")) == 1
}
