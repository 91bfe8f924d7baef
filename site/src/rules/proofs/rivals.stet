part of rivals

// Says that the rows before `end` have been counted and added up, each in its wedge.
spec fn Rivals.are_tallied(
  self,
  end: Int,
  winding: Winding,
  counts: Counts,
  totals: [Row],
) -> Bool {
  require 0 <= end <= @rows.size

  totals.size == wedge_count and every wedge in 0..wedge_count {
    counts[wedge]
        == @diary.nights[..end].count(night => wedges.wedge_of(winding, night.day) == wedge)
      and every rival in 0..rival_count {
        identical(totals[wedge][rival], @total_before(end, winding, wedge, rival))
      }
  }
}

spec fn Rivals.total_before(self, end: Int, winding: Winding, wedge: Int, rival: Int) -> F64 {
  require 0 <= end <= @rows.size, 0 <= rival < rival_count

  if end == 0 { return 0.0 }
  earlier = @total_before(end - 1, winding, wedge, rival)
  if wedges.wedge_of(winding, @diary.nights[end - 1].day) != wedge { return earlier }
  earlier + @rows[end - 1][rival]
}

spec fn Rivals.explained_by_wedges(self, rival: Int, counts: Counts, totals: [Row]) -> [Int] {
  require 0 <= rival < rival_count, totals.size == wedge_count

  range_list(0, wedge_count).map(wedge => @spread.explained_by(counts[wedge], totals[wedge][rival]))
}

// All the figures together come to less than 2^53, so no total is ever rounded.
proof fn adding_is_exact(total: Int, units: Int) {
  require total.abs() + units.abs() <= most_bulk
  claim identical(F64(total) + F64(units), F64(total + units))
}

proof fn column_adds_up(
  all: Rivals,
  rival: Int,
  dealt: Diary,
  winding: Winding,
  wedge: Int,
  end: Int,
) {
  require 0 <= rival < rival_count, is_column(all.rows, rival, dealt)
  require 0 <= end <= all.rows.size <= 3653, bulk(dealt.nights[..end]) <= most_bulk
  require every i, night in dealt.nights { night.day == all.diary.nights[i].day }

  spec inside = dealt.nights[..end].filter(night => wedges.wedge_of(winding, night.day) == wedge)
  spec total = inside.sum(night => night.figure.units)
  claim inside.size
    == all.diary.nights[..end].count(night => wedges.wedge_of(winding, night.day) == wedge)
  claim total.abs() <= bulk(dealt.nights[..end])
  claim identical(all.total_before(end, winding, wedge, rival), F64(total))

  if end > 0 {
    column_adds_up(all, rival, dealt, winding, wedge, end - 1)
    earlier = dealt.nights[..end - 1].filter(night => wedges.wedge_of(winding, night.day) == wedge)
    adding_is_exact(earlier.sum(night => night.figure.units), dealt.nights[end - 1].figure.units)
  }
}

// A shuffle has the real diary's spread and pivot, so its column's tallies settle its score.
proof fn scores_as_a_diary(
  all: Rivals,
  rival: Int,
  dealt: Diary,
  period: Period,
  counts: Counts,
  totals: [Row],
  explained: Int,
) {
  spec winding = Winding(all.diary, period)

  require 0 <= rival < rival_count, is_column(all.rows, rival, dealt)
  require every i, night in dealt.nights { night.day == all.diary.nights[i].day }
  require is_permutation(dealt.figures(), all.diary.figures())
  require all.are_tallied(all.rows.size, winding, counts, totals)

  require explained == all.explained_by_wedges(rival, counts, totals).sum()

  claim score.of_billionths(explained) == score.score_at(dealt, period)

  dealt.has_ten_years_at_most()
  score.reordering_keeps_the_spread(dealt, all.diary)
  permutation_sum(dealt.figures(), all.diary.figures(), figure => figure.units.abs())
  prove Winding(dealt, period) == winding
  prove every wedge in 0..wedge_count {
    counts[wedge] == wedges.tally(dealt, winding, wedge).count
      and identical(totals[wedge][rival], F64(wedges.tally(dealt, winding, wedge).total))
  } by {
    column_adds_up(all, rival, dealt, winding, wedge, all.rows.size)
  }

  prove all.explained_by_wedges(rival, counts, totals) == wedges.tallies(dealt, winding)
    .map(tally => all.spread.explained_by(tally.count, F64(tally.total)))
}
