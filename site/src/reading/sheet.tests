import ./pasting { figures }

test "a quoted cell straight after the date is read as any other is" {
  expect figures(`Date,Hours / 2026-03-01,"7,5" / 2026-03-02,"6,25"`) == "7.5 6.25"
  expect figures(`Date,Steps / 2026-03-01,"8,432" / 2026-03-02,987`) == "8432 987"
  expect figures(`2026-03-01,"woke at 2,3",7 / 2026-03-02,,6`) == "7 6"
}

expect figures(`2026-03-01, "8,432" / 2026-03-02, "987"`) == "8432 987"

test "a quoted remark may run over several lines, and gives no night a figure" {
  expect figures(`2026-03-01,7,"hot /  / 2 coffees" / 2026-03-02,6,`) == "7 6"
  expect figures(`2026-03-01,7,"as on / 2026-03-02 8" / 2026-03-03,6,`) == "7 _ 6 (not line 2)"
}

test "a stray quote in one note doesn't cut up the quoted cells of other nights" {
  stray = each(`snow 6"`, `"late`, `"Emma" again`)
  expect figures(`2026-03-01,"7,5", / 2026-03-02,"6,25",` + stray) == "7.5 6.25"
  expect figures(`Date,Note,Hours / 2026-03-01,"wine, 2",7 / 2026-03-02,` + stray + ",8") == "7 8"
}

test "a night isn't lost without a word between two stray quotes" {
  expect figures(`2026-03-01,7,hot / 2026-03-02,6," / 2026-03-03,5," / 2026-03-04,8,fine`)
    == "7 6 _ 8 (not line 3)"
  expect figures(`7;2026-03-01;"late / 6;2026-03-02;fine / 5;2026-03-03;snow 6" / 8;2026-03-04;`)
    == "7 _ _ 8 (not line 2) (not line 3)"
  expect figures(`Date,Hours,"Note / 2026-03-01 7 snow 6" / 2026-03-02,6,`) == "_ 6 (not line 2)"
}

test "a night after a soft line break doesn't vanish into the remark before it" {
  expect figures("2026-03-01 7 hot\u{2028}2026-03-02 6 / 2026-03-03 8") == "7 6 8"
}
