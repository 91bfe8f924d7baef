import ./helpers { daily }

test "three weeks take 21 nights, and three lunar months take 89" {
  expect span_needed(week) == 21 and span_needed(lunar_month) == 89
  expect has_enough_cycles(daily(21, _ => 1), week)
  expect not has_enough_cycles(daily(20, _ => 1), week)
}

expect nearest(0.5) == 2 and nearest(7.25) == 7.25 and nearest(400.0) == 90
