import ./pasting { figures, pasted }

test "among times of day, a line that has only a date and a time is listed" {
  expect figures("Bedtime, Hours / 2026-03-01 23:00, 7 / 2026-03-02 23:10 / 2026-03-03 22:00, 8")
    == "7 _ 8 (not line 3)"
  expect figures("Date,Hours / 2026-03-01 00:00:00,7 / 2026-03-02 00:00:00,6 / 2026-03-03 00:00:00")
    == "7 6 (not line 4)"
  expect figures(
    "2026-03-01T23:10:00-05:00 7 / 2026-03-02T23:10:00-05:00  / 2026-03-03T23:10:00-05:00 6"
  ) == "7 _ 6 (not line 2)"
  expect figures("7,2026-03-01 23:00 / 6,2026-03-02 23:00 / 2026-03-03 23:10") == "7 6 (not line 3)"
  expect figures("Date,Hours / 2026-03-01,7 / 2026-03-02 {each("23:10", "00:00")} / 2026-03-03,8")
    == "7 _ 8 (not line 3)"
}

test "with no times of day, such a line has a length of sleep" {
  expect figures("2026-03-01 7:30 / 2026-03-02 6:15") == "7.5 6.25"
  expect figures("Date,Hours / 2026-03-01,7 / 2026-03-02,6 / 2026-03-03 7:30") == "7 6 7.5"
  expect figures("2026-03-01 7 / 2026-03-02 6 / 2026-03-03 7:30, 2 / 2026-03-04 8") == "7 6 7.5 8"
}

test "in a table with no times, a lone time is a figure unless it can't be a length of sleep" {
  rows = "Date,Hours / 2026-03-01,7 / 2026-03-02,6"
  expect figures("{rows} / 2026-03-03 15:59") == "7 6 15.983"
  expect figures("{rows} / 2026-03-03 0:30") == "7 6 0.5"

  text = "{rows} / 2026-03-03{each(" 16:00", " 00:30", "T07:30")}"
  expect figures(text) == "7 6 (not line 4)"
  expect pasted(text).left_out[0].reason is :time_of_day(_)
}
