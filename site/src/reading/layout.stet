// Tells a table's rows from typed lines that only happen to have its separator in them, as
// "March 1, 2026 7.5" and "2026-03-01 7:30, woke twice" do.
import csv
import ./cells { Cell }
import ./dates { is_date }
import ./pieces
import ./sheet { Row }
import ./typed

// `timed` has a figure such as 7:30 in its date's cell, and `remarked` has prose after its date.
type Look = tabular | typed | timed | remarked | timed_and_remarked

// Nobody sleeps so long, so from this hour on it's a time of day.
const afternoon = 16.0

// Says which rows were typed. Where a line could be either, the rest of the diary decides.
pub fn typed_rows(rows: [Row], lines: [Str], separator: csv.Separator) -> List<Bool> {
  headings = heading_count(rows, lines)
  looks = rows.map(row => look_of(row, lines[row.line - 1], separator, headings))

  timed = looks.count(look => look == :timed)
  has_times_of_day = 4 * timed > rows.count(row => not row.is_blank())
    and timed > looks.count(look => look == :timed_and_remarked)
    and List.filled_by(rows.size, i => looks[i] == :timed and rows[i].has_figure()).has(true)
  has_remarks = looks.has(:remarked) and lines.any(typed.has_figure_after_date)

  looks.map(look => match look {
    :tabular => false
    :typed => true
    :timed | :timed_and_remarked => not has_times_of_day
    :remarked => has_remarks
  })
}

fn heading_count(rows: [Row], lines: [Str]) -> Int {
  first = rows.first_where(row => not row.is_blank()) else return 0
  if first.has_date() or typed.cut_date(lines[first.line - 1]) is not none { 0 } else { first.cells.size }
}

fn look_of(row: Row, line: Str, separator: csv.Separator, headings: Int) -> Look {
  (date, rest) = typed.cut_date(line) else return :tabular
  if not row.has_date() { return :typed }

  // The separator cuts "March 1, 2026" in two. Without letters, "7,2,2000" is three figures.
  in_cell = date.cut_last(separator).1 else date
  if not is_date(in_cell) { return if date.lower_ascii() != date.upper_ascii() { :typed } else { :tabular } }

  [beside_date, next, ..] = rest.split_n(separator, 3) else return :typed
  if not is_date("{in_cell}{beside_date}") { return :typed }

  // Under a header, a remark in the figure's own cell leaves the row as it is.
  if headings > 1 and beside_date.is_blank() and pieces.read_cell(next) != :unreadable { return :tabular }

  // People put a space after a comma, and a heading makes prose a column of its own.
  is_remarked = (has_prose(beside_date) or (next.starts_with(" ") and has_prose(next) and not is_date(next)))
    and not (row.cells.size == headings and headings > 2)
  match pieces.split(beside_date).map(it => Cell(it.text)).first_where(cell => cell.is_figure()) {
    none => if is_remarked { :remarked } else { :tabular }
    some(:hours(hour)) if hour >= afternoon => :timed
    some(_) => if is_remarked { :timed_and_remarked } else { :timed }
  }
}

fn has_prose(text: Str) -> Bool { pieces.split(text).any(it => it.is_prose()) }
