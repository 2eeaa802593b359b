import test_tabs { css, open_tab, wait }

test "the page opens on a snowfield" with test_tabs {
  tab = open_tab("/")
  wait(100ms)
  expect tab.color_at(css("canvas:first-child"), 300.0, 300.0).b > 220
}
