// Evens out each night's luck, so that a faint spoke shows. It's only for the eye, and nothing
// that's scored uses it.
import ./diary { Diary, Figure, Night }
import ./wedges { Tally }

// Averages each night with the nights before and after it, as far as the diary has them.
pub fn smoothed(diary: Diary) -> Diary {
  diary.with_figures(List.filled_by(diary.nights.size, at => average(around(diary, at))))
}

// The next entry isn't the next night if there's a gap between them.
fn around(diary: Diary, at: Int) -> [Night] {
  day = diary.nights[at].day
  has_before = at > 0 and diary.nights[at - 1].day == day - 1
  has_after = at + 1 < diary.nights.size and diary.nights[at + 1].day == day + 1
  first = if has_before { at - 1 } else { at }
  last = if has_after { at + 1 } else { at }
  diary.nights[first..=last]
}

// A half goes up, even below zero.
fn average(nights: [Night]) -> Figure {
  tally = Tally(nights)
  Figure.units((2 * tally.total + tally.count).floor_div(2 * tally.count))
}
