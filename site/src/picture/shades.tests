import /site/src/rules/helpers { daily }

test "either end of the scale can be the bright one" {
  nights = daily(11, day => day)
  expect Shades(nights, :high).color(10.0) == "rgb(255 244 204)"
  expect Shades(nights, :low).color(10.0) == "rgb(40 48 104)"
  expect Shades(nights, :high).color(1.25) == "rgb(56 56 123)"
}

test "a wild night doesn't stretch the scale, unless all the others are alike" {
  expect Shades(daily(80, day => if day == 0 { 999 } else { day % 5 }), :high).brightest == 4.0
  expect Shades(daily(80, day => if day == 0 { 999 } else { 0 }), :high).brightest == 999.0
}

expect Shades(daily(3, _ => 7), :high).color(7.0) == "rgb(160 92 156)"
