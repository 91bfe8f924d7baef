import test_tabs { open_tab, wait }
import ./pointing { color, dial_angle }

with test_tabs

test "the moonstruck sleeper's rim is bright at the top, and dim at the side" {
  tab = open_tab("/")
  expect color(tab, 0.0, 0.658).r > 230
  expect 40 <= color(tab, 0.25, 0.658).r < 120
}

test "the moons round the rim are full at the top, and wane clockwise" {
  tab = open_tab("/")
  expect color(tab, 0.0, 0.705).r == 244 and color(tab, 0.5, 0.705).r == 10
  expect color(tab, 0.25, 0.693).r == 244 and color(tab, 0.25, 0.717).r == 10
  expect color(tab, 0.125, 0.705).r == 244 and color(tab, 0.375, 0.705).r == 10
  tab.click("Wind looser")
  expect color(tab, 0.0, 0.705).a == 0
}

test "the gold mark and the tallest peak are at each diary's own rhythm" {
  tab = open_tab("/")
  rhythms = [
    ("The moonstruck sleeper", 29.53),
    ("The Sunday worrier", 7.0),
    ("The shift worker", 9.0),
  ]
  for (title, planted) in rhythms {
    tab.type("Diary", title)
    wait(100ms)
    for (_, days) in rhythms {
      mark = color(tab, dial_angle(days) + 0.001, 0.925)
      expect (mark.r == 255 and mark.a == 255) == (days == planted)
      expect (color(tab, dial_angle(days), 0.86).a == 255) == (days == planted)
    }
  }
}

test "the skyline ends, and the dial is dimmed, past a third of the diary" {
  tab = open_tab("/")
  tab.type("Diary", "The seven-week diary")
  wait(100ms)
  expect color(tab, dial_angle(15.5), 0.76).b == 64 and color(tab, dial_angle(17.5), 0.76).b < 55
  for step in 0..30 {
    expect color(tab, dial_angle(22.0), 0.81 + 0.004 * F64(step)).a == 0
  }
}
