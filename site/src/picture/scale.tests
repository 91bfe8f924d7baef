test "the scale reads back the period that's at an angle" {
  setting: Period = each(2, 7, 13.42, 29.53, 90)
  expect period_at(angle_of(setting)) == setting
}

expect period_at(-0.8) == 2 and period_at(0.0) == 13.42 and period_at(0.8) == 90
