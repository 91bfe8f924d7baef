// Each test guards the number in its title. Its diary's rhythms are named rightly, to within 0.3
// days, and wrongly if that number is about halved (too low) or doubled (too high). The diaries
// were found by trying thousands, so they show what a number is for, and not that its value is the
// best.
import ./drawing { drawn_days, moonstruck, named_in, rota, slept, weekend }
import ./period { lunar_month, week }

// Two hours are gained from the middle of the diary on.
fn gain(day: Int, days: [Int]) -> F64 {
  if day >= days[days.size / 2] { 2.0 } else { 0.0 }
}

test "sharpening_drift isn't too high" {
  days = drawn_days(86, 120)
  diary = slept(days, day => 0.5 * rota(day, 6, 21), seed: 86)
  expect named_in(diary) == [21.2]
}

test "whole_days_drift isn't too low" {
  days = drawn_days(51, 200)
  diary = slept(days, day => 0.25 * rota(day, 7, 27), seed: 51)
  expect named_in(diary) == [26.8]
}

test "own_peak_drift isn't too high" {
  days = drawn_days(41, 100, break_count: 1)
  diary = slept(days, day => 0.5 * rota(day, 6, 32), seed: 41)
  expect named_in(diary) == [32]
}

test "moons_leeway isn't too high" {
  days = drawn_days(51, 200, break_count: 1)
  diary = slept(days, day => 0.5 * rota(day, 8, 29))
  expect named_in(diary) == [29]
}

test "to_be_clear isn't too high" {
  days = drawn_days(76, 150, break_count: 1)
  diary = slept(days, day => rota(day, 8, 28) + moonstruck(day, reach: 3))
  expect named_in(diary) == [28, lunar_month]
}

test "to_outdo_a_suspect isn't too high" {
  days = drawn_days(26, 100)
  diary = slept(days, day => rota(day, 11, 28), seed: 26)
  expect named_in(diary) == [28]
}

test "to_outdo_whole_days isn't too low" {
  days = drawn_days(49, 100)
  diary = slept(days, day => 0.25 * rota(day, 10, 23), seed: 49)
  expect named_in(diary) == [22.8]
}

test "to_outdo_whole_days isn't too high" {
  days = drawn_days(75, 100)
  diary = slept(days, day => 0.5 * rota(day, 2, 24))
  expect named_in(diary) == [24]
}

test "to_outdo_the_peak isn't too low" {
  days = drawn_days(61, 200, break_count: 2)
  diary = slept(days, day => 2.0 * rota(day, 1, 30))
  expect named_in(diary) == [30]
}

test "to_outdo_the_peak isn't too high" {
  days = drawn_days(53, 100)
  diary = slept(days, day => 0.25 * rota(day, 1, 18))
  expect named_in(diary) == [17.8]
}

test "edge_error_parts isn't too low" {
  days = drawn_days(77, 100)
  diary = slept(days, day => 0.5 * rota(day, 7, 31))
  expect named_in(diary) == [31]
}

test "thin_nights isn't too low" {
  days = drawn_days(37, 150)
  diary = slept(days, day => rota(day, 2, 6) + moonstruck(day, reach: 0), seed: 37)
  expect named_in(diary) == [6, lunar_month]
}

test "thin_parts isn't too high" {
  days = drawn_days(9, 200, break_count: 2)
  diary = slept(days, day => 0.5 * rota(day, 1, 10) + 0.5 * rota(day, 2, 9), seed: 9)
  expect named_in(diary) == [9, 9.95]
}

test "length_power isn't too low" {
  days = drawn_days(31, 200, break_count: 1)
  diary = slept(days, day => 2.0 * rota(day, 1, 15) + moonstruck(day, reach: 1))
  expect named_in(diary) == [15, lunar_month]
}

test "length_power isn't too high" {
  days = drawn_days(49, 100)
  diary = slept(days, day => 2.0 * rota(day, 3, 24) + 2.0 * rota(day, 2, 8))
  expect named_in(diary) == [8, 24]
}

test "clearly_better isn't too low" {
  days = drawn_days(66, 120)
  diary = slept(days, day => 0.25 * moonstruck(day, reach: 3))
  expect named_in(diary) == [lunar_month]
}

test "clearly_better isn't too high" {
  days = drawn_days(34, 100)
  diary = slept(days, day => rota(day, 5, 15))
  expect named_in(diary) == [15]
}

test "crumb_parts isn't too low" {
  days = drawn_days(91, 100)
  diary = slept(days, day => 2.0 * moonstruck(day, reach: 0) + 0.25 * weekend(day))
  expect named_in(diary) == [week, lunar_month]
}

test "standing_out_parts isn't too low" {
  days = drawn_days(76, 150, break_count: 1)
  diary = slept(days, day => rota(day, 8, 28) + moonstruck(day, reach: 3))
  expect named_in(diary) == [28, lunar_month]
}

test "suspect_over_shape isn't too high" {
  days = drawn_days(73, 100)
  diary = slept(days, day => rota(day, 9, 28) + 0.5 * moonstruck(day, reach: 3))
  expect named_in(diary) == [28, lunar_month]
}

test "other_over_shape isn't too high" {
  days = drawn_days(25, 100)
  diary = slept(days, day => rota(day, 3, 15) + 2.0 * moonstruck(day, reach: 1))
  expect named_in(diary) == [14.9, lunar_month]
}

test "weeks_in_a_level isn't too low" {
  days = drawn_days(70, 200, break_count: 2)
  diary = slept(days, day => 0.25 * gain(day, days), seed: 70)
  expect named_in(diary).is_empty()
}

test "real_trend isn't too low" {
  days = drawn_days(41, 100, break_count: 1)
  diary = slept(days, day => 0.5 * rota(day, 6, 32), seed: 41)
  expect named_in(diary) == [32]
}

test "real_trend isn't too high" {
  days = drawn_days(70, 200, break_count: 2)
  diary = slept(days, day => 0.25 * gain(day, days), seed: 70)
  expect named_in(diary).is_empty()
}

test "outlasting_parts isn't too low" {
  days = drawn_days(54, 100, break_count: 1)
  diary = slept(days, day => moonstruck(day, reach: 3) + gain(day, days), seed: 54)
  expect named_in(diary) == [lunar_month]
}
