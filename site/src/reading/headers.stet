// Finds a diary's header. There's only one row that it can be, and each stage of the reading asks
// what it needs to know about that row.
import ./dates
import ./row { Row }
import ./typed

// A header is the first row that isn't blank, and has no date.
fn candidate(rows: [Row]) -> read Row? {
  first = try rows.first_where(row => not row.is_blank())
  if first.has_date() { none } else { first }
}

// This is asked before the typed lines are split, when their dates have no cells of their own.
pub fn heading_count(rows: [Row], lines: [Str]) -> Int {
  header = candidate(rows) else return 0
  if typed.cut_date(lines[header.line - 1]) is none { header.cells.size } else { 0 }
}

pub fn has_heading_for(table_rows: [Row], column: Int) -> Bool {
  candidate(table_rows) is some(header) and header.cells.size > column
}

// Returns the header, and the rows after it. A header is never listed as left out, so here a row
// that may be a night isn't taken for one.
pub fn split_off(all: [Row]) -> (Row?, List<Row>) {
  claim every row in all {
    if not row.is_blank() and row.has_date() { result.1.has(row) }
  }

  rows = without_blank_start(all)
  header = candidate(rows) else return (none, rows)
  if may_be_a_night(header, rows.any(row => row.has_date())) { return (none, rows) }
  (header, without_blank_start(rows[1..]))
}

fn may_be_a_night(undated: Row, has_dates: Bool) -> Bool {
  if undated.first_bare_figure() is not none { return true }
  [only] = undated.cells else return false
  numbers = only.bytes.chunks_by(c => c.is_digit()).filter_map(run => run.utf8()?.parse_digits(10))

  // It takes three numbers to give a day, a year and a figure.
  if has_dates { return numbers.size >= 3 }
  opens_with_year = numbers is [year, ..] and dates.is_plausible(year)
  opens_with_digit = only.trim().get(0)?.is_digit() == true
  (opens_with_digit or undated.has_figure()) and not opens_with_year
}

fn without_blank_start(rows: [Row]) -> List<Row> {
  rows[(rows.find_where(row => not row.is_blank()) else rows.size)..]
}
