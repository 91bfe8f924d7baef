// Tells a table's row from a typed line that only happens to have the separator in it, as
// "March 1, 2026 7.5" and "2026-03-01 7:30, woke twice" do. This goes by the one line alone.
import csv
import ./cells { Cell }
import ./clock
import ./dates { is_date }
import ./pieces
import ./row { Row }
import ./typed

// Only the first two are settled. The others could be either, so layout.stet decides them.
pub type Look =
  | tabular
  | typed
  // There's a figure or a time in its date's cell, as in "2026-03-01 7:30, 2".
  | timed
  // There's prose after its date, as in "2026-03-01, wine, 2".
  | remarked
  // The prose is in the cell after the time's, as in "2026-03-01 7:30, wine".
  | timed_and_remarked
  // Both are in its date's cell, as in "2026-03-01 7:30 woke at 3, 4".
  | timed_in_prose

// This is a line that opens with a date's cell. The separator cuts what follows the date into
// `beside_date`, which is still in that cell, the `next` cell, and any `others`.
type Cut {
  row: read Row,
  line: Str,
  separator: csv.Separator,
  headings: Int,
  beside_date: Str,
  next: Str,
  others: Str,
}

pub fn Look.of(row: Row, line: Str, separator: csv.Separator, headings: Int) -> Look {
  (date, rest) = typed.cut_date(line) else return :tabular
  in_cell = date.cut_last(separator).1 else date
  (beside_date, later_cells) = rest.cut(separator)

  if row.has_date() and not is_date(in_cell) {
    // Several cells may look like a date together, as "7,2,2000" does.
    :tabular
  } else if row.has_date() and later_cells is some(later) and is_date("{in_cell}{beside_date}") {
    (next, others) = later.cut(separator)
    Cut { row, line, separator, headings, beside_date, next, others: others else "" }.look()
  } else {
    :typed
  }
}

// The first of these that holds is the one that counts.
fn Cut.look(self) -> Look {
  if @opens_a_quoted_cell() {
    :tabular
  } else if not @has_every_heading() and (@splits_a_number() or @splits_off_a_remark()) {
    :typed
  } else if @fits_under_a_header() {
    :tabular
  } else if @has_one_crowded_cell() {
    :typed
  } else {
    @look_by_times_and_remarks()
  }
}

// The line may have been cut inside the quotes, and only a table has those here.
fn Cut.opens_a_quoted_cell(self) -> Bool {
  @beside_date.is_blank() and @next.trim().starts_with("\"")
}

// A header with a heading for every cell shows that they're columns, whatever is in them.
fn Cut.has_every_heading(self) -> Bool { @row.cells.size == @headings and @headings > 2 }

// The last comma in "2026-03-01, 7,5" or in "2026-03-01T23:10 7,5" is a decimal mark, but one after
// a year isn't.
fn Cut.splits_a_number(self) -> Bool {
  (before, after) = if @beside_date.is_blank() { (@next, @others) } else { (@beside_date, @next) }
  @separator == ','
    and before.cut_last(' ').1?.to_int() is not none
    and after.get(0)?.is_digit() == true
    and typed.cut_at_date(before) is none
}

// What follows a figure that can't be read, as in "2026-03-01, 6-7, 2 wakings", is its remark.
fn Cut.splits_off_a_remark(self) -> Bool {
  @next.starts_with(" ")
    and not Cell(@beside_date).is_figure()
    and @row.first_figure() is some(at)
    and not Cell(@row.text(at)).is_figure()
    and typed.opens_unreadably(@line)
}

fn Cut.fits_under_a_header(self) -> Bool {
  @headings > 1 and @beside_date.is_blank() and pieces.read_cell(@next) != :unreadable
}

// A lone cell that's more than a figure, as in "2026-03-01, 7.5 2", is read as it was typed.
fn Cut.has_one_crowded_cell(self) -> Bool {
  @headings <= 2 and @row.cells.size == 2 and @beside_date.is_blank() and Cell(@next) == :unreadable
}

fn Cut.look_by_times_and_remarks(self) -> Look {
  is_remarked =
    not @has_every_heading() and (has_prose_besides_a_time(@beside_date) or @is_next_a_remark())
  match pieces.split(@beside_date).map(it => Cell(it.text)).first_where(cell => cell.is_figure()) {
    none => if is_remarked { :remarked } else { :tabular }
    some(figure) if not is_remarked or clock.is_too_long_for_sleep(figure) => :timed
    some(_) if has_prose_besides_a_time(@beside_date) => :timed_in_prose
    some(_) => :timed_and_remarked
  }
}

// People put a space after a comma, and programs seldom do.
fn Cut.is_next_a_remark(self) -> Bool {
  @next.starts_with(" ")
    and has_prose_besides_a_time(typed.cut_at_date(@next)?.0 else @next)
    and not (@headings > 1 and is_nights_figure(@next))
}

// The 7 in "7 restless" may be a night's figure, but the 2 in "2 coffees" only counts something.
fn is_nights_figure(cell: Str) -> Bool {
  pieces.split(cell) is [first, second, ..]
    and first.kind == :figure
    and not pieces.is_count(first.text, second.text)
}

fn has_prose_besides_a_time(text: Str) -> Bool {
  pieces.split(text).any(it => it.is_prose() and not clock.may_follow_a_time(it.text))
}
