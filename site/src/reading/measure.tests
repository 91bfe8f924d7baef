import ./pasting { figures }

test "a figure that's out of line with the others doesn't vanish" {
  expect figures("2026-03-01 = 7 / 2026-03-02 = 6 / 2026-03-03 8") == "7 6 (not line 3)"
  expect figures("2026-03-01 = 7 / 2026-03-02 {each("about 6", "= about 6", "6h 75m")}")
    == "7 (not line 2)"
  expect figures("2026-03-01 7 2 / 2026-03-02,,4 / 2026-03-03,6,1") == "7 _ 6"
  expect figures("Date,Note,Hours / 2026-03-01,,7 / 2026-03-02,,6 / 2026-03-03 8") == "7 6 8"
  expect figures("7\t2026-03-01 / 6\t2026-03-02 / 2026-03-03 8") == "7 6 8"
}

test "a figure that has slipped into another column is listed" {
  expect figures("2026-03-01\t7 / 2026-03-02\t\t6 / 2026-03-03\t5") == "7 _ 5 (not line 2)"
  expect figures("Date,Hours / 2026-03-01,7 / 2026-03-02,,6 awful / 2026-03-03,5")
    == "7 _ 5 (not line 3)"
  expect figures("2026-03-01,,7 / 2026-03-02,6 awful, / 2026-03-03,,5") == "7 _ 5 (not line 2)"
  expect figures("Date\t\tHours / 2026-03-01\t\t7 / 2026-03-02\t6") == "_ 6 (not line 2)"
  expect figures("2026-03-01\t\t7 / 2026-03-02\t6", column: 2) == "7 (not line 2)"
  expect figures("2026-03-01,7 wine 2 / 2026-03-02,,,6") == "7 (not line 2)"
  expect figures("2026-03-01,,7 / 2026-03-02,6 up at 2, 3") == "7 (not line 2)"
  expect figures("2026-03-01;7 hot; 28 / 2026-03-02;;6 / 2026-03-03;5 ill;")
    == "_ 6 (not line 1) (not line 3)"
}

test "a night that has only another measure's figure is just missing" {
  expect figures("Date,Hours,Wakings / 2026-03-01,7, / 2026-03-02,,2 / 2026-03-03,5,") == "7 _ 5"
  expect figures("2026-03-01,7,1 / 2026-03-02,,2 / 2026-03-03,5") == "7 _ 5"
  expect figures("2026-03-01 7 1 / 2026-03-02 6 woke 3 times / 2026-03-03 5 2", column: 2)
    == "1 _ 2"
}

expect figures("2026-03-01 7 / 5 / 2026-03-02 6") == "7 6 (not line 2)"
