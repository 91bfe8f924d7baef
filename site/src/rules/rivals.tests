import ./helpers { daily, diary_of }

test "scoring the rivals together agrees with scoring each as a diary" (
  entries: List<(u8, i16)>,
  period: Period,
) {
  diary = diary_of([(0, 1)] + entries.map(((day, figure)) => (Int(day), Int(figure))))
  scores = Rivals(diary).scores_at(period)
  for rival in [0, 1, 77, rival_count - 1] {
    expect scores[rival] == score.score_at(shuffle.shuffled(diary, rival), period)
  }
}

test "they agree on a score that's exactly between two hundredths" {
  diary =
    diary_of([(0, 1), (11, 7), (233, 3), (221, 7), (55, 1), (151, 7), (17, 1), (234, 0), (189, 1)])
  scores = Rivals(diary).scores_at(44.4706)
  expect scores.has(4.38)
  for rival, scored in scores {
    expect scored == score.score_at(shuffle.shuffled(diary, rival), 44.4706)
  }
}

test "ten years of a billion a night pass the check on the totals, and of three billion don't" {
  sign = each(1, -1)
  expect adds_up_exactly(daily(diary.longest_span, _ => sign * 1_000_000_000))
  expect not adds_up_exactly(daily(diary.longest_span, _ => sign * 3_000_000_000))
}
