import test_tabs { open_tab }
import ./pointing { color }

with test_tabs

test "the moonstruck sleeper's rim is bright at the top, and dim at the side" {
  tab = open_tab("/")
  expect color(tab, 0.0, 0.658).r > 230
  expect 40 <= color(tab, 0.25, 0.658).r < 120
}

test "the moons round the rim are full at the top, and wane clockwise" {
  tab = open_tab("/")
  expect color(tab, 0.0, 0.705).r == 244 and color(tab, 0.5, 0.705).r == 10
  expect color(tab, 0.25, 0.693).r == 244 and color(tab, 0.25, 0.717).r == 10
  expect color(tab, 0.125, 0.705).r == 244 and color(tab, 0.375, 0.705).r == 10
  tab.click("Wind looser")
  expect color(tab, 0.0, 0.705).a == 0
}
