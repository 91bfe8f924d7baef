import test_tabs { TestColor, open_tab, wait }
import ./examples { Example }
import ./page_helpers { color, dial_angle, open_with_diary, wind_to, written }
import ./rules/scan { Scan }

with test_tabs

test "the moonstruck sleeper's rim is bright at the top, and dim at the side" {
  tab = open_tab("/")
  expect color(tab, 0.0, 0.658).r > 230
  expect 40 <= color(tab, 0.25, 0.658).r < 120
}

test "the moons round the rim are full at the top, and wane clockwise" {
  tab = open_tab("/")
  expect color(tab, 0.0, 0.705).r == 244 and color(tab, 0.5, 0.705).r == 10
  expect color(tab, 0.25, 0.693).r == 244 and color(tab, 0.25, 0.717).r == 10
  expect color(tab, 0.125, 0.705).r == 244 and color(tab, 0.375, 0.705).r == 10
  tab.click("Wind looser")
  expect color(tab, 0.0, 0.705).a == 0
}

test "the gold mark and the tallest peak are at each diary's own rhythm" {
  tab = open_tab("/")
  rhythms = [
    ("The moonstruck sleeper", 29.53),
    ("The Sunday worrier", 7.0),
    ("The shift worker", 9.0),
  ]
  for (title, planted) in rhythms {
    tab.type("Diary", title)
    wait(100ms)
    for (_, days) in rhythms {
      mark = color(tab, dial_angle(days) + 0.001, 0.925)
      expect (mark.r == 255 and mark.a == 255) == (days == planted)
      expect (color(tab, dial_angle(days), 0.86).a == 255) == (days == planted)
    }
  }
}

test "the skyline ends, and the dial is dimmed, past a third of the diary" {
  tab = open_tab("/")
  tab.type("Diary", "The seven-week diary")
  wait(100ms)
  expect color(tab, dial_angle(15.5), 0.76).b == 64 and color(tab, dial_angle(17.5), 0.76).b < 55
  for step in 0..30 {
    expect color(tab, dial_angle(22.0), 0.81 + 0.004 * F64(step)).a == 0
  }
}

// The diary has 40 nights, and night 27 is the full moon of 1 February, which goes at the top.
fn figure_on(night: Int) -> Int? {
  if night % 6 == 4 { none } else if night * night % 11 < 4 { 9 } else { 0 }
}

// This is a little to one side of the night's middle, where there may be a moon.
fn spot(night: Int, days: F64) -> (F64, F64) {
  along = F64(night) + 0.33
  ((along - 27.0) / days, 0.19 + 0.45 * ((along + 0.5) / days + 0.5) / (40.0 / days + 1.0))
}

test "each night is painted in its own place, and a missing one isn't painted as zero" {
  set_time_limit(2m)
  break_length = each(0, 16)
  recorded =
    List.filled_by(40, night => if 9 <= night < 9 + break_length { none } else { figure_on(night) })
  tab = open_with_diary(written(40, night => recorded[night]))
  for days in [3.0, 7.0, 11.3, 45.0] {
    wind_to(tab, days)
    for night in -1..=40 {
      (angle, radius) = spot(night, days)
      painted = color(tab, angle, radius)
      match if 0 <= night < 40 { recorded[night] } else { none } {
        none => expect painted.a < 128
        some(0) => expect painted == TestColor { r: 40, g: 48, b: 104, a: 255 }
        some(_) => expect painted == TestColor { r: 255, g: 244, b: 204, a: 255 }
      }
    }
  }
}

test "little moons sit on the nights of the full and the new moon" {
  tab = open_with_diary(written(40, figure_on))
  wind_to(tab, 10.0)
  expect color(tab, 0.0, 0.19 + 0.09 * 3.25).b == 255

  // The mean moon was new on the morning of 18 January, and the nearest night is number 12.
  expect color(tab, -1.5, 0.19 + 0.09 * 1.75).b == 31
}

test "the rim has each weekday's average in its place, and nothing for one that's never recorded" {
  tab = open_with_diary(written(28, night => match night % 7 {
    1 => 9
    3 => none
    else => 2
  }))

  wind_to(tab, 7.0)

  // Sunday is at the top, so these are Tuesday, Thursday and Friday.
  expect [2.0, 4.0, 5.0].map(step => color(tab, step / 7.0, 0.658).r) == [255, 0, 40]
}

test "the dashed line is at the third highest of the shuffles' best scores" {
  scanned = Scan(Example.moonstruck.diary())
  bests = scanned.sweep.rival_bests.sorted().reversed()
  radius = 0.812 + 0.115 * F64(bests[2].units) / F64(scanned.moon().score.units)
  tab = open_tab("/")
  wait(100ms)
  along = List.filled_by(8, step => color(tab, -0.1 + 0.001 * F64(step), radius))
  expect along.any(pixel => pixel.g > 200 and pixel.a > 100)
}
