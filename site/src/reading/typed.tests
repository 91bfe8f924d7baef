import ./pasting { figures }

// These are about remarks and labels.

test "a number in a remark isn't the night's figure" {
  expect figures("2026-03-01 7h / 2026-03-02 - woke 3 times / 2026-03-03 6h woke 2 times")
    == "7 _ 6 (not line 2)"
  expect figures("2026-03-01 7 / 2026-03-02 woke 3 times / 2026-03-03 woke 2 times")
    == "7 (not line 2) (not line 3)"
}

test "a weekday, a mark or a label may come before every figure" {
  (first, second) = each(
    ("Sun", "Mon"),
    ("- (Sunday)", "- (Monday)"),
    ("|", "|"),
    ("Slept:", "slept"),
    ("- slept", "- slept"),
  )
  expect figures("2026-03-01 {first} 7h 45m hot / 2026-03-02 {second} 6 / 2026-03-03 {first}")
    == "7.75 6"
}

test "a remark isn't taken for a label" {
  expect figures("2026-03-01 slept 7 / 2026-03-02 woke 3 times / 2026-03-03 slept 6")
    == "7 _ 6 (not line 2)"
  expect figures("2026-03-01,7 / 2026-03-02 awake 2h / 2026-03-03 awake 3h")
    == "7 (not line 2) (not line 3)"
  expect figures("2026-03-01 woke 2 times / 2026-03-02 woke 3 times") == "no diary"
  expect figures("2026-03-01 / 2026-03-02 woke 3 times") == "no diary"
  expect figures("2026-03-01 - woke 2 times / 2026-03-02 - woke 3 times") == "no diary"
}

test "a later figure can be chosen, and a remark doesn't stand in for one" {
  expect figures("2026-03-01 7h 45m 2 / 2026-03-02 woke 3 times / 2026-03-03 6h 0m 1", column: 2)
    == "2 _ 1 (not line 2)"
  expect figures("2026-03-01 7 2 85 / 2026-03-02 6 woke 3 times / 2026-03-03 6 1 70", column: 3)
    == "85 _ 70"
  expect figures("2026-03-01 7 good 2 / 2026-03-02 6 bad 4", column: 3) == "2 4"
}

// These are about dashes.

test "a dash between a date and its figure is only punctuation" {
  expect figures("2026-03-01 - 7.5 / 2026-03-02 - 6 / 2026-03-03 8") == "7.5 6 8"
  expect figures(
    "2026-03-01 - 7.5 / 2026-03-02 - 6h 45m / 2026-03-03 8 / 2026-03-04 - / 2026-03-05 – 5"
  ) == "7.5 6.75 8 _ 5"
  expect figures("2026-03-01 -1.5 / 2026-03-02 — -2 / 2026-03-03 - 3") == "-1.5 -2 3"
}

test "a dash is a missing figure if half the lines have more figures and no dash" {
  expect figures("2026-03-01 7 2 / 2026-03-02 - 4 / 2026-03-03 6 1") == "7 _ 6"
  expect figures("2026-03-01 7 2 / 2026-03-02 - 4 / 2026-03-03 6 1", column: 2) == "2 4 1"
  expect figures("March 1, 2026, 7 2 / March 2, 2026, - 4 / March 3, 2026, 6 1") == "7 _ 6"
  expect figures("2026-03-01 - 7 / 2026-03-02 6 {each("- 2 coffees", "(2 coffees)")}") == "7 6"
  expect figures("2026-03-01 - 4 / 2026-03-02 - / 2026-03-03 6 1") == "_ _ 6"
  expect figures("2026-03-01 - 7 2 / 2026-03-02 - - 4 / 2026-03-03 6 1") == "7 _ 6"
  expect figures("2026-03-01 - 7 2 / 2026-03-02 - 6 / 2026-03-03 - 8 1") == "7 6 8"
  expect figures("2026-03-01 - 7 / 2026-03-02 - 6 / 2026-03-03 8 2 coffees") == "7 6 8"
}

test "a remark after a dash is listed, and a dash alone isn't" {
  expect figures("2026-03-01 7 / 2026-03-02 - about 6 / 2026-03-03 - / 2026-03-04 5")
    == "7 _ _ 5 (not line 2)"
}

// These are about figures that can't be read.

test "a figure that's run into its date doesn't vanish" {
  first = each("2026-03-01-7:30", "2026-03-01—7.5", "1 March 2026—7", "Night of 1 March 2026: 7.5")
  expect figures("{first} / 2026-03-02 6") == "_ 6 (not line 1)"
  expect figures("Sleep in 2026 / 2026-03-01T23:10 / 2026-03-02 6") == "_ 6"
}

test "a number with a remark doesn't stand in for an unreadable figure before it" {
  expect figures("2026-03-01 6-7, 2 wakings / 2026-03-02 7ish, 3 wakings / 2026-03-03 8, 1 waking")
    == "_ _ 8 (not line 1) (not line 2)"
  expect figures(
    "2026-03-01 7/10, 2 coffees / 2026-03-02 6/10, 3 coffees / 2026-03-03 8/10, 1 beer"
  ) == "no diary"
  expect figures("2026-03-01 ??, 2 wakings / 2026-03-02 ??, 3 wakings / 2026-03-03 8, 1 waking")
    == "_ _ 8 (not line 1) (not line 2)"
  expect figures("2026-03-01 6-7 hours, 20 min nap / 2026-03-02 6-7 hours, 30 min nap")
    == "no diary"
  expect figures(
    "2026-03-01 23:00-06:30 7.5 / 2026-03-02 6-7, 2 wakings / 2026-03-03 23:00-05:00 6"
  ) == "7.5 _ 6 (not line 2)"
}

test "such a number can still be chosen, and a time of day before it isn't an unreadable figure" {
  expect figures("2026-03-01 6-7, 2 wakings / 2026-03-02 8, 1 waking", column: 2) == "2 1"
  time = each("11:10 PM", "11pm", "11-7am", "23:00-06:30", "12:30-7:00", "23:10Z", "7:10 -0500")
  expect figures("2026-03-01 {time} 7.5 hot / 2026-03-02 {time} 6 ill") == "7.5 6"
}
