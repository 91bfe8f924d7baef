// Cuts the coil like a pie, and averages the nights in each wedge. There are seven wedges at every
// period. That gives each weekday its own, and judges the week and the moon on equal terms.
import ./coil { Winding }
import ./diary { Day, Diary, Night }

pub const wedge_count = 7

// Wedge 0 is centered on the top of the coil, and the rest follow clockwise.
pub type Wedge = Int where 0 <= it < wedge_count

// The total is in a Figure's units, which are thousandths.
pub data Tally { count: Int, total: Int }

pub fn wedge_of(winding: Winding, day: Day) -> Wedge { slice_of(winding, day, wedge_count) }

pub fn slice_of(winding: Winding, day: Day, slice_count: Int) -> Int {
  cycle = winding.period.units
  (2 * slice_count * winding.place(day).phase + cycle) / (2 * cycle) % slice_count
}

pub fn Tally.new(nights: [Night]) -> Tally {
  Tally { count: nights.size, total: nights.sum(night => night.figure.units) }
}

pub fn Tally.average(self) -> F64? {
  claim (result is none) == (@count == 0)

  if @count == 0 { none } else { F64(@total) / F64(@count) / 1000.0 }
}

pub fn tally(diary: Diary, winding: Winding, wedge: Int) -> Tally {
  spec inside = diary.nights.filter(night => wedge_of(winding, night.day) == wedge)
  claim result.count == inside.size and result.total == inside.sum(night => night.figure.units)

  Tally(diary.nights.filter(night => wedge_of(winding, night.day) == wedge))
}

pub fn tallies(diary: Diary, winding: Winding) -> List<Tally> {
  claim result.size == wedge_count
  claim every wedge, found in result { found == tally(diary, winding, wedge) }

  List.filled_by(wedge_count, wedge => tally(diary, winding, wedge))
}

// However many nights are missing, no wedge's average is dragged outside the recorded figures.
pub proof fn gaps_drag_no_average(
  diary: Diary,
  winding: Winding,
  wedge: Wedge,
  low: Int,
  high: Int,
) {
  require every night in diary.nights { low <= night.figure.units <= high }

  spec found = tally(diary, winding, wedge)
  claim found.count * low <= found.total <= found.count * high

  total_is_bounded(diary.nights.filter(night => wedge_of(winding, night.day) == wedge), low, high)
}

proof fn total_is_bounded(nights: [Night], low: Int, high: Int) {
  require every night in nights { low <= night.figure.units <= high }
  claim nights.size * low <= nights.sum(night => night.figure.units) <= nights.size * high

  if nights.size > 0 { total_is_bounded(nights[..nights.size - 1], low, high) }
}
