// A period's score is the share of the diary's variance that lies between its wedges. It's 100% if
// a night's wedge tells you its figure, and 0% if all the wedges have the same average.
import ./coil { Winding }
import ./diary { Day, Diary, Night }
import ./period { Period }
import ./wedges { Tally }

// This is a percentage. Rounding it makes a tie a tie, in whatever order its floats were added.
pub type Score = Decimal(2) where 0 <= it <= 100

// A diary's mean, and its sum of squares about that mean. Shuffling changes neither.
pub type Spread { mean: F64, squares: F64 }

pub fn Spread.new(diary: Diary) -> Spread {
  all = Tally(diary.nights)
  mean = F64(all.total) / F64(all.count)
  Spread { mean, squares: diary.nights.sum(night => (F64(night.figure.units) - mean).powi(2)) }
}

// Returns how much of the sum of squares is explained by a wedge with this count and total.
pub fn Spread.explained_by(self, count: Int, total: F64) -> F64 {
  if count == 0 { return 0.0 }
  excess = total - F64(count) * @mean
  excess * excess / F64(count)
}

pub fn Spread.score(self, explained: F64) -> Score {
  if @squares == 0.0 { return 0 }
  Score.units((10_000.0 * explained / @squares).round().to_int_clamped(0, 10_000))
}

pub fn score_at(diary: Diary, period: Period) -> Score {
  spread = Spread(diary)
  tallies = wedges.tallies(diary, Winding(diary, period))
  spread.score(tallies.sum(tally => spread.explained_by(tally.count, F64(tally.total))))
}

pub fn Spread.excess(self, night: Night) -> F64 { F64(night.figure.units) - @mean }

// Returns what's left of a period's score once the nights have been grouped in some other way, and
// the differences between those groups taken out. It's still a share of the whole diary's variance.
pub fn score_without(diary: Diary, period: Period, group_of: fn(Day) -> Int) -> Score {
  (winding, spread) = (Winding(diary, period), Spread(diary))
  var counts = [0; wedges.wedge_count], totals = [0.0; wedges.wedge_count]
  for _, group in diary.nights.group_by(night => group_of(night.day)) {
    group_excess = group.sum(night => spread.excess(night)) / F64(group.size)
    for night in group {
      wedge = wedges.wedge_of(winding, night.day)
      counts[wedge] += 1
      totals[wedge] += F64(night.figure.units) - group_excess
    }
  }

  var explained = 0.0
  for wedge, count in counts { explained += spread.explained_by(count, totals[wedge]) }
  spread.score(explained)
}
