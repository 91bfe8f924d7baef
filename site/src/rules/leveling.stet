// Takes out the differences between groups of nights, such as the weekdays.
import ./diary { Day, Diary, Figure, Night }
import ./wedges { Tally }

// A stretch begins on the date of each change.
pub fn by_stretch(diary: Diary, changes: [Day]) -> Diary {
  claim is_leveled(result, diary, day => changes.count(change => change <= day))
  claim if changes.is_empty() { result == diary }

  if changes.is_empty() { return diary }
  leveled(diary, changes.size + 1, day => changes.count(change => change <= day))
}

pub fn by_weekday(diary: Diary) -> Diary {
  claim is_leveled(result, diary, day => day.floor_mod(7))

  leveled(diary, 7, day => day.floor_mod(7))
}

fn leveled(diary: Diary, group_count: Int, group_of: fn(Day) -> Int) -> Diary {
  claim is_leveled(result, diary, group_of)

  lifts = List.filled_by(
    group_count,
    group => lift(diary.nights.filter(it => group_of(it.day) == group), diary.nights),
  )
  diary.with_figures(diary.nights.map(night => {
    Figure.units(night.figure.units + lifts[group_of(night.day)])
  }))
}

// Returns the whole diary's average less a group's, to the nearest thousandth.
fn lift(in_group: [Night], nights: [Night]) -> Int {
  claim is_lifted(result, in_group, nights)

  if in_group.is_empty() { return 0 }
  (group, whole) = (Tally(in_group), Tally(nights))
  gap = i128(whole.total) * i128(group.count) - i128(group.total) * i128(whole.count)
  counts = i128(group.count) * i128(whole.count)
  Int((2 * gap + counts).floor_div(2 * counts))
}

// Says that the dates are the same, and that each figure has had its group's average taken off and
// the whole diary's added, to within half a thousandth. The averages are multiplied out.
pub spec fn is_leveled(after: Diary, before: Diary, group_of: fn(Day) -> Int) -> Bool {
  after.nights.size == before.nights.size and every i, night in before.nights {
    after.nights[i].day == night.day
      and is_lifted(
        after.nights[i].figure.units - night.figure.units,
        before.nights.filter(it => group_of(it.day) == group_of(night.day)),
        before.nights,
      )
  }
}

spec fn is_lifted(by_units: Int, group: [Night], whole: [Night]) -> Bool {
  opaque

  counts = group.size * whole.size
  gap = whole.sum(it => it.figure.units) * group.size
    - group.sum(it => it.figure.units) * whole.size
  2 * (by_units * counts - gap).abs() <= counts
}
