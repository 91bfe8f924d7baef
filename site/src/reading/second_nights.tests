import ./pasting { figures }

// These have a second night.

test "a second night is named, even where the first is blank or its month has ended" {
  text = "2026-03-01,7,2026-04-01,5 / 2026-03-02,,2026-04-02,8 / 2026-03-03,6,2026-04-03, / ,,2026-04-04,4"
  expect figures(text, column: 3) == "7 _ 6 (rest of line 1) (rest of line 2) (rest of line 4)"
  expect figures("Date,Hours,Note,Date,Hours / 2026-03-01,7,hot,2026-01-01,5", column: 4)
    == "7 (rest of line 2)"
  expect figures("2026-03-01 slept 7 2026-03-02 slept 6 / 2026-03-03 slept 5")
    == "7 _ 5 (rest of line 1)"
}

test "a second night never stands in for a later figure of the first" {
  expect figures("2026-03-01 7 2 85 / 2026-03-02 6 2026-03-03 5 / 2026-03-04 8 1 70", column: 3)
    == "85 _ _ 70 (rest of line 2)"
}

test "a lost line break needn't leave a space" {
  (first, second) = each((" 6.5", " 5"), (",6.5", ",5"), (" 6h 30m", " 5"), (" 6.5 hot", " 5"))
  expect figures("2026-03-01 7 / 2026-03-02{first}2026-03-03{second}") == "7 6.5 (rest of line 2)"
}

test "a typed line keeps its place among table rows that have run together" {
  expect figures("2026-03-01,7 hot 2026-03-02,6 / 2026-03-03,5 ill 2026-03-04,8 / 2026-03-05,4 hot")
    == "7 _ 5 _ 4 (rest of line 1) (rest of line 2)"
}

test "a blank night beside another month isn't taken for a start and an end" {
  expect figures("1/3/2026 7 1/4/2026 5 / 2/3/2026 - 2/4/2026 8 / 3/3/2026 6 3/4/2026 4")
    == "7 _ 6 (not line 2) (rest of line 1) (rest of line 3)"
}

test "a date in a remark is a second night only if that night would be lost" {
  expect figures("2026-03-02 7 hot 2026-03-01 6") == "_ 7 (rest of line 1)"
  expect figures("2026-03-01 7 / 2026-03-02 6 as on 2026-03-01 7") == "7 6"
  expect figures("2026-03-01 7 dentist on 2026-03-09") == "7"
  expect figures("Date,Hours,Note,Wakings / 2026-03-01,7,off on 2026-03-09,2", column: 3) == "2"
}

// These only seem to.

test "a night's end isn't a second night, and nor are figures that only look like a date" {
  expect figures("2026-03-01 7 / 2026-03-02 {each("", "- ", "to ")}2026-03-03 6") == "7 6"
  expect figures("2026-03-01 7 / 2026-03-02 2026-04-02 6") == "7 (not line 2)"
  expect figures("Start,Hours,End / 2026-03-01,7,2026-03-02 06:40") == "7"
  expect figures("Id,From,To,Hours / 41,2026-03-01,2026-03-02,7", column: 0) == "41"
  expect figures("2026-03-01 8 {each("7 2 2000", "7 5.25")} 3") == "8"
}

expect figures("Sun, 1 Mar 2026 - Mon, 2 Mar 2026 7.5") == "7.5"

test "the figure after a start and an end that each have a time can still be chosen" {
  text = "2026-03-01,23:10,2026-03-02,06:40,7.5 / 2026-03-02,22:30,2026-03-03,04:30,6"
  expect figures(text.replace(",", each(",", " ")), column: 4) == "7.5 6"
}

test "a typed line's own date is never its second night" {
  expect figures(
    "1 March 2026,7 as before, 2026-02-01, 8 / 2 March 2026,6 read \"Emma\", 2 hours"
      + " / 3 March 2026,,,5 / 4 March 2026,8 wine 2 1"
  ) == "_ _ 5 8 (not line 1) (not line 2)"
}
