import test_tabs { css, open_tab }

test "the first window's sky is blue" with test_tabs {
  sky = open_tab("/").color_at(css("canvas"), 400, 280)
  expect sky.b > 2 * sky.r
}
