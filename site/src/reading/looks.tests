import ./pasting { figures }

test "a comma in a date doesn't make a table" {
  expect figures("March 1, 2026 7.5 / March 2, 2026 6") == "7.5 6"
  expect figures("March 1, 2026 23:10, 7.5 / March 2, 2026 07:30, 6") == "7.5 6"
  expect figures("March 1, 2026 23:10, 7.5 / March 3, 2026 00:30, 6") == "7.5 6"
  expect figures("March 1, 2026 7.5 / March 2, 2026: 6 / Tuesday, March 3, 2026 - 5h 15m hot")
    == "7.5 6 5.25"
  expect figures("Sunday, 1 March 2026 7:30 / Monday, 2 March 2026 / Tue, 3 March 2026 6:00")
    == "7.5 _ 6"
  expect figures("March 1, 2026,7,2 / March 2, 2026, -, 4 / March 3, 2026, , 1 / March 4, 2026, 6")
    == "7 _ _ 6"
}

test "a comma after the date leaves the rest of a typed line as it is" {
  date = each("March D, 2026,", "2026-03-0D,", "2026-03-0DT23:10")
  (first, second) = each(("7,5", "6"), ("7.5 2", "6 1"), ("slept 7.5", "slept 6"))
  expect figures("{date.replace("D", "1")} {first} / {date.replace("D", "2")} {second}") == "7.5 6"
}

test "a comma before a remark, or in it, doesn't make a table" {
  expect figures("2026-03-01 7:30, woke twice / 2026-03-02 6:00, wine") == "7.5 6"
  expect figures("2026-03-01 7:30, woke twice / 2026-03-02 6:00, wine / 2026-03-03 8:00")
    == "7.5 6 8"
  expect figures("2026-03-01 7, hot, ill / 2026-03-02, wine, 2") == "7 (not line 2)"
  expect figures("Date, Note, Hours / 2026-03-01 7:30, wine, 6") == "6"
  expect figures("My sleep, March / 2026-03-01 7:30, 2 coffees / 2026-03-02 6:00,wine") == "7.5 6"
  expect figures("2026-03-01 7:30 woke at 3, 4 / 2026-03-02 - woke at 2, 5") == "7.5 (not line 2)"
}

test "two figures that a comma joins aren't run together" {
  expect figures("2026-03-01\t7 / 2026-03-02,6,2") == "7 6"
  expect figures("2026-03-01 7 / 2026-03-02 6.5,2") == "7 (not line 2)"
}
