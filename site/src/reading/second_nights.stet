// A row is one night. This finds the rows that go on to another, as when two lines have run
// together or two months stand side by side.
import /site/src/rules/diary
import ./dates { Order, is_date }
import ./pieces
import ./row { Row }
import ./typed

pub data SecondNight { key line: Int, date: Text }

// This is a date with a figure on either side, and `before` is what its cell opens with. If most
// rows have their own date or the next in that column, it may be the night's end, and isn't cut
// off.
pub data LaterDate {
  line: Int,
  column: Int,
  before: Text,
  date: Text,
  is_in_remark: Bool,
  may_be_end: Bool = false,
}

// Returns the rows without their second nights, so that no column has another night's figure, and
// the later dates that were found.
pub fn cut_off(header: Row?, rows: [Row], order: Order) -> (List<Row>, List<LaterDate>) {
  claim result.0.size == rows.size
  claim every i, row in rows {
    result.0[i] == row or any it in result.1 { it.line == row.line and not it.may_be_end }
  }

  found = later_dates(header, rows, order)
  var cuts = Map<Int, LaterDate>()
  for it in found {
    invariant every line, cut in cuts { found.has(cut) and cut.line == line and not cut.may_be_end }

    if not it.may_be_end and not cuts.has(it.line) { cuts[it.line] = it }
  }

  (rows.map(row => if cuts.get(row.line) is some(cut) { cut_at(row, cut) } else { row }), found)
}

fn cut_at(row: Row, cut: LaterDate) -> Row {
  var cells = row.cells.first_items(cut.column).list()
  if not cut.before.is_blank() { cells.push(cut.before) }
  if date_column(row) == cut.column {
    Row { line: row.line, date: none, cells }
  } else {
    Row { ..row, cells }
  }
}

// Names each line that was cut short, or that has a date and a figure after the chosen column's.
pub fn named(found: [LaterDate], column: Int) -> List<SecondNight> {
  claim every it in found {
    if not it.may_be_end or it.column > column {
      any night in result { night.line == it.line }
    }
  }

  var nights = List<SecondNight>()
  for it in found {
    if (not it.may_be_end or it.column > column) and nights.last()?.line != it.line {
      nights.push(SecondNight { line: it.line, date: it.date })
    }
  }

  nights
}

fn later_dates(header: Row?, rows: [Row], order: Order) -> List<LaterDate> {
  figure_columns = rows.filter_map(figure_column).sorted()
  usual = figure_columns.get((figure_columns.size - 1) / 2) else return []
  by_row = rows.map(row => dates_from(usual, header, row))
  if by_row.all(it => it.is_empty()) { return [] }

  // For each column that has a row's second date, this counts those that could end its night.
  var ends = Map<Int, Int>()
  for i, row in rows {
    for it in by_row[i].filter(it => it.column != date_column(row)) {
      is_end = it.before.is_blank() and dates.ends_night(row.date else "", it.date, order)
      ends.get_or_insert(it.column, 0) += if is_end { 1 } else { 0 }
    }
  }

  days = Set.of(rows.filter_map(row => row.day(order)))
  earliest = days.keys().min() else return []
  var found = List<LaterDate>()
  for in_row in by_row {
    for it in in_row {
      // A row's only date is a second night's if it's in their column, as when the month on the
      // left has ended.
      end_count = ends.get(it.column) else continue

      // A remark may look back to a night that has its own line, or to long before the diary began.
      is_lost = dates.read(it.date, order) is some(day)
        and not days.has(day)
        and earliest - day <= diary.shortest_break
      if it.is_in_remark and not is_lost { continue }
      found.push(LaterDate { ..it, may_be_end: 2 * end_count > figure_columns.size })
    }
  }

  found
}

fn date_column(row: Row) -> Int? { row.cells.find(try row.date) }

// Gives the column of the first figure after a row's date, even if a date has run into its cell.
fn figure_column(row: Row) -> Int? {
  for column in (try date_column(row)) + 1..row.cells.size {
    cell = row.cells[column]
    if pieces.read_cell(typed.cut_at_date(cell)?.0 else cell).is_figure() { return column }
  }

  none
}

// Finds a row's dates that are past the usual place for its figure, and have a figure after them.
fn dates_from(usual: Int, header: Row?, row: Row) -> List<LaterDate> {
  if row.cells.size <= usual or row.cells[usual..].all(cell => typed.cut_at_date(cell) is none) {
    return []
  }

  // Under a heading, a cell is no part of an earlier cell's remark.
  has_headings = row.cells.size <= (header?.cells.size else 0)
  remark_column = if has_headings { none } else { row.cells.find_where(has_prose_besides_a_date) }
  last_figure = row.cells.find_last_where(cell => pieces.read_cell(cell).is_figure())

  var found = List<LaterDate>()
  for column in usual..row.cells.size {
    // The later lines of a quoted cell are listed by themselves.
    (before, date, after) = typed.cut_at_date(row.cells[column].cut('\n').0) else continue
    if column == usual and before.is_blank() { continue }

    // A typed line's date is repeated as far as the table's column of figures.
    if row.cells[..column + 1].all(cell => cell == row.date) { continue }
    has_figure_in_cell =
      not is_date("{date}{after}") and pieces.split(after).any(it => it.kind == :figure)
    has_figure_further_on =
      last_figure is some(at) and at > column and (before.is_blank() or not has_headings)
    if not (has_figure_in_cell or has_figure_further_on) { continue }

    is_in_remark =
      has_prose_besides_a_date(before) or (remark_column is some(start) and start < column)
    found.push(LaterDate {
      line: row.line,
      column,
      before,
      date: date.trim_suffix(":"),
      is_in_remark,
    })
  }

  found
}

fn has_prose_besides_a_date(text: Str) -> Bool {
  not is_date(text) and pieces.split(text).any(it => it.is_prose())
}
