// Tells a table's rows from typed lines that only happen to have its separator in them, as
// "March 1, 2026 7.5" and "2026-03-01 7:30, woke twice" do.
import csv
import ./cells { Cell }
import ./clock
import ./dates { is_date }
import ./headers
import ./pieces
import ./row { Row }
import ./typed

// `timed` has a figure such as 7:30 in its date's cell, and `remarked` has prose after its date.
// `timed_in_prose` has both in its date's cell.
type Look = tabular | typed | timed | remarked | timed_and_remarked | timed_in_prose

// Says which rows were typed. Where a line could be either, the rest of the diary decides.
pub fn typed_rows(rows: [Row], lines: [Str], separator: csv.Separator) -> List<Bool> {
  headings = headers.heading_count(rows, lines)
  looks = rows.map(row => look_of(row, lines[row.line - 1], separator, headings))

  timed = looks.count(look => look == :timed)
  has_times_of_day = 4 * timed > rows.count(row => not row.is_blank())
    and timed > looks.count(look => look is :timed_and_remarked | :timed_in_prose)
    and List.filled_by(rows.size, i => looks[i] == :timed and rows[i].has_figure()).has(true)
  is_table = has_times_of_day
    or (looks.any(look => look is :timed | :timed_and_remarked)
      and is_mostly_a_table(rows, lines, looks, headings))
  has_remarks = looks.has(:remarked) and lines.any(typed.has_figure_after_date)

  looks.map(look => match look {
    :tabular => false
    :typed => true
    :timed | :timed_and_remarked => not is_table
    :timed_in_prose => not has_times_of_day
    :remarked => has_remarks
  })
}

// Weighs the rows whose figure has a cell of its own against the lines that were plainly typed.
// Under a header, a row with a time and a figure is the table's, and a lone time could be either.
fn is_mostly_a_table(rows: [Row], lines: [Str], looks: [Look], headings: Int) -> Bool {
  var in_table = 0, others = List<Str>()
  for i, row in rows {
    line = lines[row.line - 1]
    if looks[i] == :tabular or (looks[i] == :timed and headings > 1) {
      if row.has_date_and_figure() { in_table += 1 }
    } else if looks[i] != :timed and not (looks[i] == :typed and headings > 1 and is_date(line)) {
      others.push(line)
    }
  }

  in_table > 0 and in_table >= others.count(typed.has_figure_after_date)
}

fn look_of(row: Row, line: Str, separator: csv.Separator, headings: Int) -> Look {
  (date, rest) = typed.cut_date(line) else return :tabular
  if not row.has_date() { return :typed }

  // Several cells may look like a date together, as "7,2,2000" does.
  in_cell = date.cut_last(separator).1 else date
  if not is_date(in_cell) { return :tabular }

  parts = rest.split_n(separator, 3)
  [beside_date, next, ..] = parts else return :typed
  if not is_date("{in_cell}{beside_date}") { return :typed }

  // The parts may have been cut inside the quotes, and only a table has those here.
  if beside_date.is_blank() and next.trim().starts_with("\"") { return :tabular }

  // A header with a heading for every cell shows that they're columns, whatever is in them.
  has_headings = row.cells.size == headings and headings > 2
  if not has_headings and separator == ',' and cuts_a_number(parts) { return :typed }

  // What follows a figure that can't be read, as in "2026-03-01, 6-7, 2 wakings", is its remark.
  if not has_headings
      and next.starts_with(" ")
      and not Cell(beside_date).is_figure()
      and has_remarked_figure(row)
      and typed.opens_unreadably(line) {
    return :typed
  }

  // Without a header to keep to, a lone cell that's more than a figure is read as it was typed.
  if beside_date.is_blank() {
    if headings > 1 and pieces.read_cell(next) != :unreadable { return :tabular }
    if headings <= 2 and row.cells.size == 2 and Cell(next) == :unreadable { return :typed }
  }

  // People put a space after a comma, and programs seldom do.
  is_next_remarked = next.starts_with(" ")
    and has_prose(typed.cut_at_date(next)?.0 else next)
    and not (headings > 1 and is_nights_figure(next))
  is_remarked = not has_headings and (has_prose(beside_date) or is_next_remarked)
  match pieces.split(beside_date).map(it => Cell(it.text)).first_where(cell => cell.is_figure()) {
    none => if is_remarked { :remarked } else { :tabular }
    some(figure) if clock.is_too_long_for_sleep(figure) => :timed
    some(_) if not is_remarked => :timed
    some(_) => if has_prose(beside_date) { :timed_in_prose } else { :timed_and_remarked }
  }
}

fn has_remarked_figure(row: Row) -> Bool {
  row.first_figure() is some(at) and not Cell(row.text(at)).is_figure()
}

// The 7 in "7 restless" may be a night's figure, but the 2 in "2 coffees" only counts something.
fn is_nights_figure(cell: Str) -> Bool {
  pieces.split(cell) is [first, second, ..]
    and first.kind == :figure
    and not pieces.is_count(first.text, second.text)
}

// The last comma in "2026-03-01, 7,5" or in "2026-03-01T23:10 7,5" is a decimal mark, but one after
// a year isn't.
fn cuts_a_number(parts: [Str]) -> Bool {
  at = if parts[0].is_blank() { 1 } else { 0 }
  parts[at].cut_last(' ').1?.to_int() is not none
    and parts.get(at + 1)?.get(0)?.is_digit() == true
    and typed.cut_at_date(parts[at]) is none
}

fn has_prose(text: Str) -> Bool {
  pieces.split(text).any(it => it.is_prose() and not clock.may_follow_a_time(it.text))
}
