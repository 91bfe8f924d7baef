// Finds the figures that are so far from the rest that they may be typos.
import ./diary { Diary, Night }
import ./score

pub const deviations_allowed = 5

pub fn among(diary: Diary) -> List<Night> {
  claim result == diary.nights.filter(night => is_far_out(night, diary.nights))

  proof diary.has_ten_years_at_most()
  count = i128(diary.nights.size)
  (total, squares) = score.sums(diary.nights)
  limit = deviations_allowed * deviations_allowed * (count * squares - i128(total) * i128(total))
  diary.nights.filter(night => {
    excess = count * i128(night.figure.units) - i128(total)
    excess * excess > limit
  })
}

// The variance is the mean of the squares, less the square of the mean. Both sides are squared and
// multiplied out, so that a figure at just five standard deviations isn't left to rounding.
spec fn is_far_out(night: Night, nights: [Night]) -> Bool {
  total = nights.sum(it => it.figure.units)
  squares = nights.sum(it => it.figure.units * it.figure.units)
  excess = nights.size * night.figure.units - total
  excess * excess > 25 * (nights.size * squares - total * total)
}
