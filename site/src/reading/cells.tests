fn figure(text: Str) -> Figure? { Cell(text).figure(Notation { unit: :hours }) }

test "there are many ways to write seven and a half" {
  expect figure(
    each("7.5", " 7,5 ", "7.5%", "7:30", "07:30:00", "7h30", "7h 30m", "7.5 Hours", "450 min")
  ) == 7.5
}

test "a blank is never zero, and zero is never blank" {
  expect Cell(each("", "  ", "-", "N/A", "NaN", "null")) == :blank
  expect figure("") is none and figure("0") == 0
}

test "what can't be read has no figure" {
  expect figure(each("bad", "7:75", "7 8", "6-7", "h", "m", "inf", "1e12", "1,2,3")) is none
}

test "a figure that's read is within a billion of zero" {
  expect figure("1000000000") == 1_000_000_000 and figure("-1000000000") == -1_000_000_000
  expect figure(each("1000000000.001", "-1000000000.001")) is none
}

expect figure("12,345.5") == 12_345.5 and figure("0,125") == 0.125 and figure("-2") == -2
expect Cell("45 min").figure(Notation { unit: :minutes }) == 45

test "no text makes it panic" (text: Text) { expect Cell(text).is_figure() or figure(text) is none }
