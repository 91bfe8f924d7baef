// Tells a table's rows from typed lines that only happen to have its separator in them, as
// "March 1, 2026 7.5" and "2026-03-01 7:30, woke twice" do.
import csv
import ./dates { is_date }
import ./headers
import ./looks { Look }
import ./row { Row }
import ./typed

// Says which rows were typed. Where a line could be either, the rest of the diary decides.
pub fn typed_rows(rows: [Row], lines: [Str], separator: csv.Separator) -> List<Bool> {
  headings = headers.heading_count(rows, lines)
  looks = rows.map(row => Look.of(row, lines[row.line - 1], separator, headings))

  timed = looks.count(look => look == :timed)
  has_times_of_day = 4 * timed > rows.count(row => not row.is_blank())
    and timed > looks.count(look => look is :timed_and_remarked | :timed_in_prose)
    and List.filled_by(rows.size, i => looks[i] == :timed and rows[i].has_figure()).has(true)
  is_table = has_times_of_day
    or (looks.any(look => look is :timed | :timed_and_remarked)
      and is_mostly_a_table(rows, lines, looks, headings))
  has_remarks = looks.has(:remarked) and lines.any(typed.has_figure_after_date)

  looks.map(look => match look {
    :tabular => false
    :typed => true
    :timed | :timed_and_remarked => not is_table
    :timed_in_prose => not has_times_of_day
    :remarked => has_remarks
  })
}

// Weighs the rows whose figure has a cell of its own against the lines that were plainly typed.
// Under a header, a row with a time and a figure is the table's, and a lone time could be either.
fn is_mostly_a_table(rows: [Row], lines: [Str], looks: [Look], headings: Int) -> Bool {
  var in_table = 0, others = List<Str>()
  for i, row in rows {
    line = lines[row.line - 1]
    if looks[i] == :tabular or (looks[i] == :timed and headings > 1) {
      if row.has_date_and_figure() { in_table += 1 }
    } else if looks[i] != :timed and not (looks[i] == :typed and headings > 1 and is_date(line)) {
      others.push(line)
    }
  }

  in_table > 0 and in_table >= others.count(typed.has_figure_after_date)
}
