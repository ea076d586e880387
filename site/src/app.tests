import test_tabs { css, open_tab }

with test_tabs

test "random clicks and keys don't break the page" {
  set_time_limit(120s)
  tab = open_tab("/")
  tab.set_frame_rate(1)
  tab.run_random_steps(40)
  expect tab.count(css("canvas")) == 1
}
