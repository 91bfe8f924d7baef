import ./helpers { daily, diary_of }
import ./shuffle

test "the sweep stops at a third of the diary, or at the end of the dial" {
  expect periods_for(daily(5, _ => 1)).is_empty()
  expect periods_for(daily(60, _ => 1)).last() == 20
  expect periods_for(daily(400, _ => 1)).last() == 90
}

test "every whole number of days is tried, and no step is over a quarter of a turn" {
  diary = daily(each(270, 1000, 3653), _ => 1)
  periods = periods_for(diary)
  expect periods.count(tried => tried.units % 10_000 == 0) == 89
  for i in 1..periods.size { expect drift(diary, periods[i - 1], periods[i]) <= 0.25 }
}

test "a rival's best is its highest score anywhere" {
  diary = each(
    daily(30, day => day * day % 11),
    daily(6, day => day),
    daily(5, day => day),
    daily(21, _ => 4),
    diary_of([(0, -3), (1, 0), (2, 0), (9, 1_000_000_000), (10, 7), (11, 7), (24, 2)]),
  )
  for rival, best in Sweep(diary, Rivals(diary)).rival_bests {
    dealt = shuffle.shuffled(diary, rival)
    expect best == (periods_for(diary).map(tried => score.score_at(dealt, tried)).max() else 0)
  }
}

test "the highest peak is at a planted rhythm, and its shoulders aren't peaks" {
  diary = daily(110, day => (day % 11 - 5).abs())
  peaks = Sweep(diary, Rivals(diary)).peaks(diary, 4)
  expect period.days(peaks[0]).is_near(11.0, 0.11)
  expect peaks.size == 4 and peaks.count(peak => 10.1 < peak < 12) == 1
}
