import ./helpers { day_of }

test "the moon is full within a night of each lunar eclipse" {
  day = day_of(each("1989-08-16", "2018-07-27", "2022-11-07", "2025-09-07", "2026-03-02"))
  expect (nearest_full_night(day + each(-9, 0, 9)) - day).abs() <= 1
  expect lit_share(phase(day)) > 0.98
}

test "the moon is new within a night of each solar eclipse" {
  day = day_of(each("1999-08-11", "2017-08-21", "2024-04-08", "2026-08-12"))
  expect (nearest_new_night(day + each(-9, 0, 9)) - day).abs() <= 1
  expect lit_share(phase(day)) < 0.02
}

test "the moon wanes after it's full" { expect phase(day_of("2018-08-04")).is_near(0.25, 0.03) }
