import ./helpers { daily, diary_of }
import ./shuffle

test "a score that's worked out by hand" {
  // The mean is 5, the squares add up to 16 + 4 + 1 + 25, and the wedges explain 18 + 18 of them.
  expect score_at(diary_of([(0, 1), (7, 3), (1, 6), (22, 10)]), 7) == 78.26
}

test "a perfect rhythm scores full marks at its own period only" {
  diary = daily(140, day => if day % 7 == 2 { 9 } else { 4 })
  expect score_at(diary, 7) == 100 and score_at(diary, 10) == 0
}

test "gaps that come every week aren't a rhythm" {
  weekdays = List.filled_by(140, day => (day, 8)).filter(((day, _)) => day % 7 < 5)
  expect score_at(diary_of(weekdays), 7) == 0
}

// If gaps counted as zero, raising the recorded nights would make the gaps stand out.
test "adding the same amount to every figure changes no score" (
  entries: List<(u8, u8)>,
  period: Period,
) {
  plain = [(0, 1)] + entries.map(((day, figure)) => (Int(day), Int(figure)))
  raised = plain.map(((day, figure)) => (day, figure + 1000))
  expect score_at(diary_of(plain), period) == score_at(diary_of(raised), period)
}

// The rivals are all scored with the real diary's spread.
test "a shuffle has the same spread, to the last digit" {
  diary = daily(each(21, 100), day => day * day % 11)
  expect Spread(shuffle.shuffled(diary, each(0..10))) == Spread(diary)
}

fn squares_about_mean(figures: [F64]) -> F64 {
  mean = figures.sum() / F64(figures.size)
  figures.sum(figure => (figure - mean).powi(2))
}

// This goes the other way round: what the wedges explain is what isn't left within them.
fn plain_percent(diary: Diary, period: Period) -> F64 {
  pivot = Winding(diary, period).pivot
  var by_wedge = List.filled(7, List<F64>())
  for night in diary.nights {
    sevenths = F64(70_000 * (night.day - pivot)) / F64(period.units)
    wedge = (sevenths + 0.5).floor().to_int_clamped().floor_mod(7)
    by_wedge[wedge].push(F64(night.figure.units - diary.nights[0].figure.units))
  }

  whole = squares_about_mean(by_wedge.flat_map(figures => figures))
  within = by_wedge.sum(figures => squares_about_mean(figures))
  if whole == 0.0 { 0.0 } else { 100.0 * (1.0 - within / whole) }
}

test "a score is the share of the variance that the wedges explain, to the nearest hundredth" (
  entries: List<(u8, i8)>,
  period: Period,
) {
  (base, step) = each((0, 1), (999_999_000, 1), (0, 7_000_000))
  diary = diary_of([(0, base)] + entries.map(((day, steps)) => (Int(day), base + step * steps)))
  expect (F64(score_at(diary, period).units) / 100.0).is_near(plain_percent(diary, period), 0.00501)
}
