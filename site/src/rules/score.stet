// A period's score is the share of the diary's variance that lies between its wedges. It's 100% if
// a night's wedge tells you its figure, and 0% if all the wedges have the same average.
import ./coil { Winding }
import ./diary { Diary, Night }
import ./period { Period }
import ./wedges { Tally }

// This is a percentage. It's rounded, so that a float's last digits don't break a tie.
pub type Score = Decimal(2) where 0 <= it <= 100

// A diary's mean, and its sum of squares about that mean. Shuffling changes neither.
pub type Spread { mean: F64, squares: F64 }

// The squares are added up in whole numbers, since a sum of floats would depend on the nights'
// order.
pub fn Spread.new(diary: Diary) -> Spread {
  claim never panics

  proof diary.has_ten_years_at_most()
  (total, raw_squares) = sums(diary.nights)
  count = diary.nights.size
  Spread {
    mean: F64(total) / F64(count),
    squares: F64(i128(count) * raw_squares - i128(total) * i128(total)) / F64(count),
  }
}

// Adds up the figures, and their squares.
pub fn sums(nights: [Night]) -> (Int, i128) {
  require nights.size <= diary.longest_span
  claim never panics
  claim result.0 == nights.sum(night => night.figure.units)
  claim result.1 == nights.sum(night => night.figure.units * night.figure.units)
  claim result.0.abs() <= nights.size * 9_000_000_000_000
  claim 0 <= result.1 <= nights.size * 9_000_000_000_000 * 9_000_000_000_000

  var total = 0, squares: i128 = 0
  for i, night in nights {
    invariant 0 <= squares <= i * 9_000_000_000_000 * 9_000_000_000_000

    total += night.figure.units
    squares += i128(night.figure.units) * i128(night.figure.units)
  }

  (total, squares)
}

pub proof fn reordering_keeps_the_spread(a: Diary, b: Diary) {
  require is_permutation(a.figures(), b.figures())
  claim identical(Spread(a), Spread(b))

  permutation_sum(a.figures(), b.figures(), figure => figure.units)
  permutation_sum(a.figures(), b.figures(), figure => figure.units * figure.units)
}

// Returns how many billionths of the variance are explained by a wedge with this count and total.
// Whole numbers add up the same in any order, so equal diaries get equal scores.
pub fn Spread.explained_by(self, count: Int, total: F64) -> Int {
  claim 0 <= result <= 1_000_000_000

  if count == 0 or @squares == 0.0 { return 0 }
  excess = total - F64(count) * @mean
  (1e9 * excess * excess / F64(count) / @squares).ceil().to_int_clamped(0, 1_000_000_000)
}

// This is the same, for a wedge whose nights are so far above the mean in all.
pub fn Spread.explained_by_excess(self, count: Int, excess: F64) -> Int {
  @explained_by(count, excess + F64(count) * @mean)
}

pub fn of_billionths(explained: Int) -> Score {
  Score.units(min((explained + 50_000) / 100_000, 10_000))
}

pub fn score_at(diary: Diary, period: Period) -> Score {
  claim never panics

  Spread(diary).score_at(diary, period)
}

// This saves working out a diary's spread again for each period.
pub fn Spread.score_at(self, diary: Diary, period: Period) -> Score {
  tallies = wedges.tallies(diary, Winding(diary, period))
  of_billionths(tallies.sum(tally => @explained_by(tally.count, F64(tally.total))))
}

pub fn Spread.excess(self, night: Night) -> F64 { F64(night.figure.units) - @mean }
