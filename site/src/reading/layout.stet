// Judges what kind of diary this is, which settles each line that could be read in two ways.
//
// The table's rows are weighed against the typed lines, and a line that's in doubt has no say.
// That's done both before and after the typed lines are split, since different lines are in doubt
// then.
import csv
import ./dates { is_date }
import ./headers
import ./looks { Look }
import ./row { Row }
import ./typed

// The times are times of day that come with the dates.
pub type Kind = typed | typed_with_times | tabular | tabular_with_times

// Says which rows were typed, and only happen to have the separator in them.
pub fn typed_rows(rows: [Row], lines: [Str], separator: csv.Separator) -> List<Bool> {
  headings = headers.heading_count(rows, lines)
  looks = rows.map(row => Look.of(row, lines[row.line - 1], separator, headings))
  kind = Kind.before_splitting(rows, lines, looks, headings)
  has_typed_remarks = looks.has(:remarked) and lines.any(typed.has_figure_after_date)

  looks.map(look => match look {
    :tabular => false
    :typed => true
    :timed | :timed_and_remarked => kind is not (:tabular | :tabular_with_times)
    :timed_in_prose => kind != :tabular_with_times
    :remarked => has_typed_remarks
  })
}

fn Kind.before_splitting(rows: [Row], lines: [Str], looks: [Look], headings: Int) -> Kind {
  timed = looks.count(look => look == :timed)
  if 4 * timed > rows.count(row => not row.is_blank())
      and timed > looks.count(look => look is :timed_and_remarked | :timed_in_prose)
      and List.filled_by(rows.size, i => looks[i] == :timed and rows[i].has_figure()).has(true) {
    return :tabular_with_times
  }

  // Only a line with a time depends on the kind, so if there's none the rest isn't worth counting.
  if not looks.any(look => look is :timed | :timed_and_remarked) { return :typed }

  // Under a header, a row with a time and a figure is the table's, and a lone time could be either.
  var table_count = 0, others = List<Str>()
  for i, row in rows {
    line = lines[row.line - 1]
    if looks[i] == :tabular or (looks[i] == :timed and headings > 1) {
      if row.has_date_and_figure() { table_count += 1 }
    } else if looks[i] != :timed and not (looks[i] == :typed and headings > 1 and is_date(line)) {
      others.push(line)
    }
  }

  // Here a tie goes to the table.
  is_table = table_count > 0 and table_count >= others.count(typed.has_figure_after_date)
  if is_table { :tabular } else { :typed }
}

pub fn Kind.after_splitting(rows: [Row], is_in_doubt: fn(Row) -> Bool) -> Kind {
  nights = rows.filter(row => row.has_date_and_figure())
  if nights.any(row => not row.is_typed() and row.hour is not none) { return :tabular_with_times }

  table_count = nights.count(row => not row.is_typed())
  if table_count > nights.count(row => row.is_typed() and not is_in_doubt(row)) { return :tabular }
  if nights.any(row => row.hour is not none) { :typed_with_times } else { :typed }
}

// Gives the column for a typed line's first figure. It's the table's own, if the table has a header
// or most of the nights.
pub fn shared_column(table_rows: [Row], typed_count: Int) -> Int {
  if typed_count == 0 { return 1 }

  // Where two lines have run together, the second's figure isn't in the table's column.
  dated = table_rows.filter(
    row => row.has_date() and row.cells.all(cell => (typed.cut_at_date(cell)?.0 else "").is_blank())
  )
  column = dated.filter_map(row => row.first_bare_figure()).min() else return 1
  if headers.has_heading_for(table_rows, column) or dated.size > typed_count { column } else { 1 }
}
