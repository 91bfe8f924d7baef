// Evens out each night's luck, so that a faint spoke shows. It's only for the eye, and nothing
// that's scored uses it.
import ./diary { Day, Diary, Figure, Night }
import ./wedges { Tally }

// Averages each night with the nights before and after it, as far as the diary has them.
pub fn smoothed(diary: Diary) -> Diary {
  claim never panics

  // No missing night gains a figure, and no recorded one is lost.
  claim result.nights.size == diary.nights.size
  claim every i, night in result.nights { night.day == diary.nights[i].day }
  claim every night in result.nights { is_average(night.figure, within_a_day(diary, night.day)) }

  // No gap drags a night toward zero, or lets in a figure from beyond it.
  claim every night in result.nights { is_among(night.figure, within_a_day(diary, night.day)) }

  diary.with_figures(List.filled_by(diary.nights.size, at => average(around(diary, at))))
}

// The next entry isn't the next night if there's a gap between them.
fn around(diary: Diary, at: Int) -> [Night] {
  require 0 <= at < diary.nights.size
  claim never panics
  claim result == within_a_day(diary, diary.nights[at].day)

  day = diary.nights[at].day
  has_before = at > 0 and diary.nights[at - 1].day == day - 1
  has_after = at + 1 < diary.nights.size and diary.nights[at + 1].day == day + 1
  first = if has_before { at - 1 } else { at }
  last = if has_after { at + 1 } else { at }
  diary.nights[first..=last]
}

// A half goes up, even below zero.
fn average(nights: [Night]) -> Figure {
  require 1 <= nights.size <= 3
  claim never panics
  claim is_average(result, nights) and is_among(result, nights)

  tally = Tally(nights)
  Figure.units((2 * tally.total + tally.count).floor_div(2 * tally.count))
}

spec fn within_a_day(diary: Diary, day: Day) -> [Night] {
  diary.nights.filter(night => (night.day - day).abs() <= 1)
}

// Says that a figure is at most half a thousandth over the nights' average, and less than that
// under it. The average is multiplied out.
spec fn is_average(figure: Figure, nights: [Night]) -> Bool {
  opaque

  excess = nights.size * figure.units - nights.sum(night => night.figure.units)
  -nights.size < 2 * excess <= nights.size
}

spec fn is_among(figure: Figure, nights: [Night]) -> Bool {
  opaque

  nights.any(night => night.figure <= figure) and nights.any(night => night.figure >= figure)
}
