import test_tabs { css, open_tab, wait }

test "the first grove is drawn against the sky" with test_tabs {
  tab = open_tab("/")
  wait(100ms)
  expect tab.texts(css("h2")) == ["First Light"]
  box = tab.bounding_box(css("canvas"))
  sky = tab.color_at(css("canvas"), box.width / 2.0, box.height / 2.0)
  expect sky.b > 200 and sky.b > sky.r
}

test "on a phone, the picture, the news and the wind's button all fit on the screen"
    with test_tabs {
  tab = open_tab("/")
  (width, height) = each((360, 700), (800, 380))
  tab.resize(width, height)
  expect not tab.overflows_horizontally(css("html"))
  for target in [css("canvas"), css(".news"), css("button.wind")] {
    box = tab.bounding_box(target)
    expect box.width > 300.0 and box.y + box.height <= F64(height)
  }
}

test "on a phone, Plant another fits on the screen, well away from Undo and Hint" with test_tabs {
  set_time_limit(120s)
  tab = open_tab("/")
  tab.click("Groves")
  tab.click("Wildwood 8×8")
  for (width, height) in [(360, 700), (800, 380)] {
    tab.resize(width, height)
    expect not tab.overflows_horizontally(css("html"))
    plant = tab.bounding_box("Plant another")
    expect plant.y >= 0.0 and plant.height >= 44.0
    for tool in ["Undo", "Hint"] {
      box = tab.bounding_box(tool)
      expect plant.y + plant.height + 100.0 < box.y and box.y + box.height <= F64(height)
    }
  }
}

test "random clicks and keys don't break the page" with test_tabs {
  set_time_limit(120s)
  tab = open_tab("/")
  tab.set_frame_rate(1)
  tab.run_random_steps(40)
  expect tab.count(css("canvas")) == 1
}
