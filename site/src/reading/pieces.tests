import ./pasting { figures }

test "a length of time is read whole, whatever stands round it" {
  expect figures(
    "2026-03-01 7h 45m woke twice / 2026-03-02 45 min awful / 2026-03-03 6 hours 30 minutes, full moon"
  ) == "7.75 0.75 6.5"
  expect figures("1 March 2026 - 7h 45m / 2 March 2026 - 6h 30m") == "7.75 6.5"
  expect figures("2026-03-01 7h 45m 2 / 2026-03-02 6h 30 1") == "7.75 6.5"
  expect figures("2026-03-01 7h 6h 30m / 2026-03-02 8h 7:15") == "7 8"
}

test "a figure that may go on, in a way that can't be read, is left out" {
  written = each(
    "7h 75m",
    "7h 45mn",
    "7h 45m?",
    "7h 45?",
    "7h 30ish",
    "7h 45m…",
    "7h 45m 30s",
    "7 hours, 45 minutes",
    "7h and 45m",
    "7 1/2 hours",
    "7 ½",
    "7 and a half hours",
    "7 hours and a quarter",
  )
  expect figures("2026-03-01 6 / 2026-03-02 {written}") == "6 (not line 2)"
}

test "a digit after the hours is minutes, unless it counts something" {
  expect figures("2026-03-01 7h 6 / 2026-03-02 7h 6 restless") == "7.1 7.1"
  expect figures("2026-03-01 7h 2 wakings / 2026-03-02 6h 1 waking / 2026-03-03 8h 2 85") == "7 6 8"
}

test "a number with a unit of its own isn't the minutes of the hours before it" {
  expect figures("2026-03-01 7h {each("1 hour awake", "2 h nap", "12 hours in bed", "10 pm bed")}")
    == "7"
}

test "a figure in a table's cell may have a dash or a remark too" {
  text = "2026-03-01,7h 45m woke twice / 2026-03-02,- woke 3 times / 2026-03-03,- 45 min"
  expect figures(text.replace(",", each(",", ", ", ";", "\t"))) == "7.75 _ 0.75 (not line 2)"
  expect figures("Date, Hours / 2026-03-01, -, wine, 2 / 2026-03-02, 6 hot") == "_ 6"
  expect figures("Date,Hours,Wakings / 2026-03-01,7 hot,2 / 2026-03-02,6 ill,4 / 2026-03-03,8,1")
    == "7 6 8"
}

test "so may one in a bare list, whose first line is then no heading" {
  expect figures("7h 45m woke twice / - 6 / - ill / 8") == "7.75 6 _ 8 (not line 3)"
  expect figures("7h 75m / 6") == "6 (not line 1)"
  expect figures("2026 sleep diary / 7 / 6") == "7 6"
  expect figures("30 nights / 2026-03-01 7") == "7"
}

test "a dash alone in a table's cell is a missing night" {
  text = "Date,Hours,Wakings / 2026-03-01,7,2 / 2026-03-02,-,4 / 2026-03-03,6,1"
  expect figures(text.replace(",", each(",", ", ", ";", "\t"))) == "7 _ 6"
}

test "a date that can't be read isn't a figure with a remark" {
  expect figures(
    each("1 March 7.5 / 2 March 6", "1 März 2026 7 / 2 März 2026 6", "1.3. Sun 7 / 2.3. Mon 6")
  ) == "no diary"
}
