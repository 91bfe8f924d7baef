// A diary holds only the nights that were recorded. A missing night has no entry at all, so there
// is no placeholder that a sum could mistake for zero.
import time

// This is ten years. The scan's work grows with the square of the span, and a float can add up this
// many figures of a billion exactly.
pub const longest_span = 3653

// A run of this many missing nights, or more, is a break.
pub const shortest_break = 15

// A night is known by the date of its evening, in days since 1970.
pub type Day = time.DayNumber

// A figure that's read is within a billion of zero. Leveling can take it three times as far out,
// and may be done twice.
pub type Figure = Decimal(3) where -9_000_000_000 <= it <= 9_000_000_000

pub data Night { day: Day, figure: Figure }

pub fn Night.amount(self) -> F64 { F64(@figure.units) / 1000.0 }

// A break is known by the recorded nights on either side of it.
pub data Break { before: Day, after: Day }

pub fn Break.length(self) -> Int { @after - @before - 1 }

pub type Diary { pub readonly nights: List<Night> }
  claim @nights.size > 0
  claim @nights[@nights.size - 1].day - @nights[0].day < longest_span
  claim every later in 0..@nights.size {
    every earlier in 0..later { @nights[earlier].day < @nights[later].day }
  }

pub fn Diary.new(first: Night) -> Diary {
  claim result.nights == [first]

  Diary { nights: [first] }
}

// Adds a night in its place by date. Returns false if that date already has a figure.
pub fn Diary.record(edit self, night: Night) -> Bool {
  require night.day - @first_day() < longest_span, @last_day() - night.day < longest_span
  claim result == (every known in old @nights { known.day != night.day })
  claim if result { is_permutation(@nights, old @nights + [night]) }
  claim if not result { identical(self, old self) }

  at = @nights.partition_point(known => known.day < night.day)
  if at < @nights.size and @nights[at].day == night.day { return false }
  @nights.insert(at, night)
  true
}

pub fn Diary.figure_on(self, day: Int) -> Figure? {
  claim (result is none) == (every night in @nights { night.day != day })
  claim every night in @nights {
    if night.day == day { result == night.figure }
  }

  @nights.first_where(night => night.day == day)?.figure
}

pub fn Diary.first_day(self) -> Day { @nights[0].day }

pub fn Diary.last_day(self) -> Day { @nights[@nights.size - 1].day }

// Counts the nights from the first to the last, whether or not they were recorded.
pub fn Diary.span(self) -> Int {
  claim result >= 1
  claim every a in @nights {
    every b in @nights { b.day - a.day < result }
  }

  claim any a in @nights {
    any b in @nights { b.day - a.day + 1 == result }
  }

  @last_day() - @first_day() + 1
}

pub fn Diary.breaks(self) -> List<Break> {
  claim result.sum(it => it.length()) == @span() - @nights_outside_breaks()
  claim every it in result {
    it.length() >= 15 and any i in 1..@nights.size {
      @nights[i - 1].day == it.before and @nights[i].day == it.after
    }
  }

  var found = List<Break>()
  for i in 1..@nights.size {
    invariant found.sum(it => it.length())
      == @nights[i - 1].day - @first_day() - range_list(1, i).sum(at => @counted_with(at))

    gap = Break { before: @nights[i - 1].day, after: @nights[i].day }
    if gap.length() >= shortest_break { found.push(gap) }
  }

  found
}

// Counts the nights that go toward a period's cycles, which is the span without its breaks.
pub fn Diary.counted_span(self) -> Int {
  claim result == @nights_outside_breaks()

  // No recorded night is lost from the count, and no stray date adds over 15 nights to it.
  claim @nights.size <= result <= 1 + 15 * (@nights.size - 1)

  @span() - @breaks().sum(it => it.length())
}

// Each night counts, and so do the missing ones just before it, unless there are 15 or more.
pub spec fn Diary.nights_outside_breaks(self) -> Int {
  1 + range_list(1, @nights.size).sum(at => @counted_with(at))
}

spec fn Diary.counted_with(self, at: Int) -> Int {
  if not (1 <= at < @nights.size) { return 1 }
  missing = @nights[at].day - @nights[at - 1].day - 1
  if missing >= 15 { 1 } else { 1 + missing }
}

pub fn Diary.missing_count(self) -> Int { @span() - @nights.size }

pub fn Diary.figures(self) -> List<Figure> { @nights.map(night => night.figure) }

pub spec fn Diary.is_within_a_billion(self) -> Bool {
  every night in @nights { -1_000_000_000 <= night.figure <= 1_000_000_000 }
}

// Returns a diary of the same dates, and so of the same gaps, with other figures on them.
pub fn Diary.with_figures(self, figures: [Figure]) -> Diary {
  require figures.size == @nights.size
  claim result.nights.size == @nights.size
  claim every i, night in result.nights {
    night.day == @nights[i].day and night.figure == figures[i]
  }

  Diary {
    nights: List.filled_by(figures.size, i => Night { day: @nights[i].day, figure: figures[i] }),
  }
}

// Returns the diary as if some of its nights were missing, or none if that would be all of them.
pub fn Diary.without(self, is_out: fn(Day) -> Bool) -> Diary? {
  claim (result is none) == (every night in @nights { is_out(night.day) })
  claim if result is some(rest) {
    rest.nights == @nights.filter(night => not is_out(night.day))
  }

  nights = @nights.filter(night => not is_out(night.day))
  if nights.is_empty() { none } else { Diary { nights } }
}

pub proof fn Diary.has_ten_years_at_most(self) {
  claim @nights.size <= @span() <= 3653

  prove every i in 0..@nights.size { @nights[i].day >= @nights[0].day + i }
}
