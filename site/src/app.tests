import test_tabs { css, open_tab, wait }

test "the page shows a round, green bowl" with test_tabs {
  tab = open_tab("/")
  wait(1s)
  middle = tab.color_at(css("canvas"), 400.0, 400.0)
  expect middle.g > middle.r and middle.a == 255
  expect tab.color_at(css("canvas"), 40.0, 40.0).a == 0
}
