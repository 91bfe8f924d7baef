import test_tabs { css, open_tab }

with test_tabs

test "the moonstruck sleeper's rim is bright at the top, and dim at the side" {
  tab = open_tab("/")
  half = tab.bounding_box(css("#face")).width / 2.0
  expect tab.color_at(css("#face"), half, half * (1.0 - 0.658)).r > 230
  expect 40 <= tab.color_at(css("#face"), half * 1.658, half).r < 120
}
