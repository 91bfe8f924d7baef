import ./pasting { figures }

test "a time of day isn't taken for the night's figure" {
  expect figures("2026-03-01 11:10 PM 7.5 / 2026-03-02 10:30 PM 6") == "7.5 6"
  expect figures("2026-03-01 7 / 2026-03-02 10 pm - 6 am") == "7 (not line 2)"
  expect figures("2026-03-01 7, am tired / 2026-03-02 6h am tired") == "7 6"
}

test "a time with no minutes isn't the figure, though a table's comma follows it" {
  expect figures("Start,Hours / 2026-03-01 11 PM,7.5 / 2026-03-03 1 AM,6") == "7.5 6"
}

test "a table's times of day and its other columns aren't figures" {
  row = each(
    "DATE 23:10,FIGURE",
    "DATE 7:10, FIGURE",
    "DATE 7:10;FIGURE",
    "DATE 11:10 PM, FIGURE",
    "DATE 07:10:00 UTC, FIGURE",
    "DATE 07:10 Pacific/Auckland,FIGURE",
    "DATE 00:10 to 07:00,FIGURE",
    "DATE 7:10,good,FIGURE",
    "DATE 23:10, good, FIGURE",
    "DATE 0:10, 9 March 2026 7:00, FIGURE",
    "DATE, 11:10 PM, FIGURE",
    "DATE, good, FIGURE",
    "Sun, DATE, FIGURE",
    "DATE,2 coffees,FIGURE",
    "FIGURE,2,2000,DATE",
  )
  lines = [(1, "7"), (2, ""), (3, "6")].map(
    ((day, figure)) => row.replace("DATE", "2026-03-0{day}").replace("FIGURE", figure)
  )
  expect figures(lines.join("\n")) == "7 _ 6"
}

test "a time in a table's date cell isn't the figure, even if only one row has one" {
  expect figures(
    "Date\tHours / 2026-03-01\t7 / 2026-03-02 23:10\t6 / 2026-03-03\t8 / 2026-03-04\t7"
  ) == "7 6 8 7"
}

test "a zone with no colon is ignored, as one with a colon is" {
  zone = each("-0500", "+0100", "-05:00", "+0000", "+0530", "-05")
  expect figures(
    "Start,Hours / 2026-03-01 23:10:00 {zone},7.5 / 2026-03-03 00:30:00 {zone},6.5"
      + " / 2026-03-03 22:45:00 {zone},8.5"
  ) == "7.5 6.5 8.5"
}

test "what could be an offset after a time is one, so its line has no figure" {
  expect figures("2026-03-01 7:30 -1200 / 2026-03-02 6 / 2026-03-03 8") == "_ 6 8 (not line 1)"
}
