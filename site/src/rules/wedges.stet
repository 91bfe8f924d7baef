// Cuts the coil like a pie, and averages the nights in each wedge. There are seven wedges at every
// period. That gives each weekday its own, and judges the week and the moon on equal terms.
import ./coil { Winding }
import ./diary { Day, Diary, Night }

pub const wedge_count = 7

// Wedge 0 is centered on the top of the coil, and the rest follow clockwise.
pub type Wedge = Int where 0 <= it < wedge_count

// The total is in a Figure's units, which are thousandths.
pub data Tally { count: Int, total: Int }

pub fn wedge_of(winding: Winding, day: Day) -> Wedge {
  claim every wedge in 0..7 {
    (wedge == result) == covers(wedge, winding.place(day).phase, winding.period.units)
  }

  slice_of(winding, day, wedge_count)
}

// A wedge reaches a fourteenth of a turn either side of its middle, and has its earlier edge. The
// last fourteenth of a turn is the top wedge's.
spec fn covers(wedge: Int, phase: Int, cycle: Int) -> Bool {
  (2 * wedge - 1) * cycle <= 14 * phase < (2 * wedge + 1) * cycle
    or (wedge == 0 and 13 * cycle <= 14 * phase)
}

// A rhythm's spoke is never split, since nights that are whole cycles apart share a wedge.
pub proof fn whole_cycles_share_a_wedge(winding: Winding, a: Day, b: Day, cycles: Int) {
  require (b - a) * 10_000 == cycles * winding.period.units
  claim wedge_of(winding, a) == wedge_of(winding, b)
}

// At the week, no weekday is averaged with another.
pub proof fn each_weekday_has_a_wedge(pivot: Day, day: Day) {
  claim wedge_of(Winding { pivot, period: 7 }, day) == (day - pivot).floor_mod(7)
}

pub fn slice_of(winding: Winding, day: Day, slice_count: Int) -> Int {
  cycle = winding.period.units
  (2 * slice_count * winding.place(day).phase + cycle) / (2 * cycle) % slice_count
}

pub fn Tally.new(nights: [Night]) -> Tally {
  require nights.size <= diary.longest_span
  claim never panics

  Tally { count: nights.size, total: nights.sum(night => night.figure.units) }
}

pub fn Tally.average(self) -> F64? {
  claim (result is none) == (@count == 0)

  if @count == 0 { none } else { F64(@total) / F64(@count) / 1000.0 }
}

pub fn tally(diary: Diary, winding: Winding, wedge: Int) -> Tally {
  spec inside = diary.nights.filter(night => wedge_of(winding, night.day) == wedge)
  claim never panics
  claim result.count == inside.size and result.total == inside.sum(night => night.figure.units)

  proof diary.has_ten_years_at_most()
  Tally(diary.nights.filter(night => wedge_of(winding, night.day) == wedge))
}

pub fn tallies(diary: Diary, winding: Winding) -> List<Tally> {
  claim result.size == wedge_count
  claim every wedge, found in result { found == tally(diary, winding, wedge) }

  // Together they count each recorded night once.
  claim result.sum(found => found.count) == diary.nights.size
  claim result.sum(found => found.total) == total_of(diary.nights)

  all = List.filled_by(wedge_count, wedge => tally(diary, winding, wedge))
  proof first_tallies_add_up(diary.nights, winding, all)
  all
}

proof fn first_tallies_add_up(nights: [Night], winding: Winding, first: [Tally]) {
  require every wedge, found in first {
    found.is_of(nights.filter(night => wedge_of(winding, night.day) == wedge))
  }

  spec covered = nights.filter(night => wedge_of(winding, night.day) < first.size)
  claim first.sum(found => found.count) == covered.size
  claim first.sum(found => found.total) == total_of(covered)

  if first.size > 0 {
    first_tallies_add_up(nights, winding, first[..first.size - 1])
    next_wedge_adds_its_nights(nights, winding, first.size - 1)
  }
}

proof fn next_wedge_adds_its_nights(nights: [Night], winding: Winding, wedge: Int) {
  spec before = nights.filter(night => wedge_of(winding, night.day) < wedge)
  spec inside = nights.filter(night => wedge_of(winding, night.day) == wedge)
  spec both = nights.filter(night => wedge_of(winding, night.day) < wedge + 1)
  claim both.size == before.size + inside.size
  claim total_of(both) == total_of(before) + total_of(inside)

  if nights.size > 0 {
    next_wedge_adds_its_nights(nights[..nights.size - 1], winding, wedge)
  }
}

spec fn total_of(nights: [Night]) -> Int { nights.sum(night => night.figure.units) }

spec fn Tally.is_of(self, nights: [Night]) -> Bool {
  @count == nights.size and @total == total_of(nights)
}

// However many nights are missing, no wedge's average is dragged outside the recorded figures.
pub proof fn gaps_drag_no_average(
  diary: Diary,
  winding: Winding,
  wedge: Wedge,
  low: Int,
  high: Int,
) {
  require every night in diary.nights { low <= night.figure.units <= high }

  spec found = tally(diary, winding, wedge)
  claim found.count * low <= found.total <= found.count * high

  total_is_bounded(diary.nights.filter(night => wedge_of(winding, night.day) == wedge), low, high)
}

proof fn total_is_bounded(nights: [Night], low: Int, high: Int) {
  require every night in nights { low <= night.figure.units <= high }
  claim nights.size * low <= nights.sum(night => night.figure.units) <= nights.size * high

  if nights.size > 0 { total_is_bounded(nights[..nights.size - 1], low, high) }
}
