import ./helpers { diary_of }

test "scoring the rivals together agrees with scoring each as a diary" (
  entries: List<(u8, i16)>,
  period: Period,
) {
  diary = diary_of([(0, 1)] + entries.map(((day, figure)) => (Int(day), Int(figure))))
  scores = Rivals(diary).scores_at(period)
  for rival in [0, 1, 77, rival_count - 1] {
    expect scores[rival] == score.score_at(shuffle.shuffled(diary, rival), period)
  }
}
