import test_tabs { css, open_tab, wait }

test "the first grove is drawn against the sky" with test_tabs {
  tab = open_tab("/")
  wait(100ms)
  expect tab.texts(css("h2")) == ["First Light"]
  box = tab.bounding_box(css("canvas"))
  sky = tab.color_at(css("canvas"), box.width / 2.0, box.height / 2.0)
  expect sky.b > 200 and sky.b > sky.r
}
