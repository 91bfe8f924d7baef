import ./helpers { daily, diary_of }

test "a score that's worked out by hand" {
  // The mean is 5, the squares add up to 16 + 4 + 1 + 25, and the wedges explain 18 + 18 of them.
  expect score_at(diary_of([(0, 1), (7, 3), (1, 6), (22, 10)]), 7) == 78.26
}

test "a perfect rhythm scores full marks at its own period only" {
  diary = daily(140, day => if day % 7 == 2 { 9 } else { 4 })
  expect score_at(diary, 7) == 100 and score_at(diary, 10) == 0
}

test "gaps that come every week aren't a rhythm" {
  weekdays = List.filled_by(140, day => (day, 8)).filter(((day, _)) => day % 7 < 5)
  expect score_at(diary_of(weekdays), 7) == 0
}

// If gaps counted as zero, raising the recorded nights would make the gaps stand out.
test "adding the same amount to every figure changes no score" (
  entries: List<(u8, u8)>,
  period: Period,
) {
  plain = [(0, 1)] + entries.map(((day, figure)) => (Int(day), Int(figure)))
  raised = plain.map(((day, figure)) => (day, figure + 1000))
  expect score_at(diary_of(plain), period) == score_at(diary_of(raised), period)
}
