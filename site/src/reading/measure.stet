// Takes from each row the figure of the one measure that's being tested, such as hours slept.
import /site/src/rules/diary { Day, Night }
import ./cells { Notation }
import ./pieces
import ./row { Row }

pub type Reason =
  | no_date
  | in_quotes
  | unreadable(Text)
  | misplaced(Text)
  | time_of_day(Text)
  | repeated(Day)

pub type Entry = recorded(Night) | missing | left_out(Reason)

// No figure belongs to the left of `first_column`, or in one of the `stray_columns`.
pub data Measure {
  column: Int,
  first_column: Int,
  stray_columns: List<Int>,
  notation: Notation,
  zero_is_missing: Bool,
}

pub fn Measure.new(
  header: Row?,
  rows: [Row],
  column: Int,
  first_column: Int,
  notation: Notation,
  zero_is_missing: Bool,
) -> Measure {
  claim result.is_for(header, rows, column, notation, zero_is_missing)

  var stray_columns = List<Int>(), other_measures = List<Int>()
  for i, row in rows {
    invariant every at in other_measures { is_another_measure(at, column, header, rows) }
    invariant every done in rows[..i] {
      if done.text(column).is_empty() and done.first_figure() is some(at) {
        stray_columns.has(at) or other_measures.has(at)
      }
    }

    if not row.text(column).is_empty() { continue }
    other = row.first_figure() else continue
    if stray_columns.has(other) or other_measures.has(other) { continue }
    if is_another_measure(other, column, header, rows) {
      other_measures.push(other)
    } else {
      stray_columns.push(other)
    }
  }

  Measure { column, first_column, stray_columns, notation, zero_is_missing }
}

pub spec fn Measure.is_for(
  self,
  header: Row?,
  rows: [Row],
  column: Int,
  notation: Notation,
  zero_is_missing: Bool,
) -> Bool {
  @column == column
    and @zero_is_missing == zero_is_missing
    and @notation == notation
    and every row in rows {
      if row.text(column).is_empty() and row.first_figure() is some(at) {
        @stray_columns.has(at) or is_another_measure(at, column, header, rows)
      }
    }
}

// Two columns are different measures if both have headings, or if some row has a figure in both.
// Otherwise a figure in the other has only slipped there, as when a line has a tab too many.
fn is_another_measure(other: Int, column: Int, header: Row?, rows: [Row]) -> Bool {
  if header is some(it) and not it.text(column).is_empty() and not it.text(other).is_empty() {
    return true
  }

  rows.any(
    row => row.cell(other).is_figure()
      and row.cell(column).is_figure()
      and not row.is_in_remark(max(column, other))
  )
}

pub fn Measure.read(self, row: Row, day: Day?) -> Entry {
  claim if result is :recorded(night) { @written(row, day) == night }
  claim if result is :missing { @may_pass_over(row) }
  claim if @written(row, day) is some(night) and not row.is_in_remark(@column) {
    result == :recorded(night)
  }

  cell = row.cell(@column)
  if day is not none and row.unreadable_column is some(at) and at < min(@column, @first_column) {
    return :left_out(:unreadable(row.text(at)))
  }

  if day is not none and @misplaced_figure(row, cell == :blank) is some(at) {
    return :left_out(:misplaced(row.text(at)))
  }

  if cell == :blank and (day is not none or row.is_blank()) {
    if row.form is :lone_time(time) { return :left_out(:time_of_day(time)) }
    remark = pieces.remark_after_dash(pieces.split(row.text(@column))) else return :missing
    return :left_out(:unreadable(remark))
  }

  match (day, cell.figure(@notation)) {
    (none, _) => :left_out(if row.form is :in_quotes { :in_quotes } else { :no_date })
    (_, none) => :left_out(:unreadable(row.text(@column)))
    (_, some(figure)) if figure == 0 and @zero_is_missing => :missing
    (some(on), some(figure)) => :recorded(Night { day: on, figure })
  }
}

// This is the night that a row gives, if it has a date and a figure.
pub spec fn Measure.written(self, row: Row, day: Day?) -> Night? {
  opaque

  figure = try row.cell(@column).figure(@notation)
  if figure == 0 and @zero_is_missing { none } else { Night { day: try day, figure } }
}

// These are the only rows that may go without a word: an empty one, a zero that's said to be
// missing, a mark such as "-" unless it's a dash with a remark, and an empty cell with no stray
// figure beside it or time of day in its place.
pub spec fn Measure.may_pass_over(self, row: Row) -> Bool {
  opaque

  if row.cell(@column) != :blank {
    return @zero_is_missing and row.cell(@column).figure(@notation) == 0
  }

  if row.form is :lone_time(_) { return false }
  if pieces.remark_after_dash(pieces.split(row.text(@column))) is not none { return false }
  row.is_blank()
    or not row.text(@column).is_empty()
    or not (row.first_figure() is some(at) and @stray_columns.has(at))
}

// Gives the column of a figure that's out of line with the other rows'.
fn Measure.misplaced_figure(self, row: Row, is_blank: Bool) -> Int? {
  if is_blank
      and row.text(@column).is_empty()
      and row.first_figure() is some(at)
      and @stray_columns.has(at) {
    return at
  }

  earlier = if is_blank {
    try row.first_bare_figure()
  } else if row.is_in_remark(@column) {
    try row.first_figure()
  } else {
    return none
  }

  if earlier < @first_column { earlier } else { none }
}
