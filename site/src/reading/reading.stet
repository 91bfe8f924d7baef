// Turns pasted text into a diary, and accounts for every line that it leaves out.
import time
import /site/src/rules/allowances { Study }
import /site/src/rules/diary { Day, Diary }
import /site/src/rules/rivals
import ./cells { Cell, Notation, Unit }
import ./dates { Order }
import ./gathering { LeftOut, Outcome }
import ./headers
import ./measure { Measure }
import ./old_saves
import ./paste { Paste }
import ./row { Row }
import ./second_nights { SecondNight }
import ./sheet

pub data Column { key index: Int, name: Text }

pub fn Column.label(self) -> Text {
  if @name.is_empty() { "Column {@index + 1}" } else { @name }
}

pub data Reading {
  outcome: Outcome = :no_figures,
  columns: List<Column> = [],
  column: Column? = none,
  has_dates: Bool,
  has_headings: Bool = false,
  has_zeros: Bool = false,
  // This counts the diary's nights that a bedtime after midnight put on the evening before.
  moved_count: Int = 0,
  // This is the order that was used, if the dates could be read in either.
  unclear_order: Order? = none,
  // This is the unit that plain numbers were taken to be in, if lengths of time are among them.
  unclear_unit: Unit? = none,
  left_out: List<LeftOut> = [],
  second_nights: List<SecondNight> = [],
}

pub fn Reading.new(paste: Paste) -> Reading {
  spec heading = headers.split_off(sheet.rows(paste.text)).0
  spec whole = headers.split_off(sheet.rows(paste.text)).1
  spec likely_order = paste.order else likelier_order(whole)
  spec kept = second_nights.cut_off(heading, whole, likely_order).0
  claim if result.outcome is :ready(made) {
    result.column is some(shown)
      and days_of(kept, likely_order, paste.first_date) is some(dated)
      and any used: Measure {
        used.is_for(
          heading,
          kept,
          shown.index,
          Notation.of(nightly_cells(kept, shown.index), paste.unit),
          paste.zero_is_missing,
        ) and gathering.accounts_for(kept, dated, used, made.nights, result.left_out)
      }
  }

  claim if result.outcome is :ready(made) { made.is_within_a_billion() }

  // No part of a row is cut off without a word.
  claim if result.outcome is :ready(_) {
    every i, row in whole {
      kept[i] == row or any it in result.second_nights { it.line == row.line }
    }
  }

  (header, whole_rows) = headers.split_off(sheet.rows(paste.text))
  order = paste.order else likelier_order(whole_rows)
  (rows, later_dates) = second_nights.cut_off(header, whole_rows, order)
  columns = figure_columns(header, rows)
  has_dates = rows.any(row => row.has_date())
  likeliest = columns.first_where(it => is_clearly_figures(it.index, header, rows))
    else (columns.first() else return Reading { has_dates, left_out: unreadable_lines(rows) })
  chosen = paste.column
    else paste.column_by_words.map(place => old_saves.column_of_word(place, columns, rows))
  column = columns.first_where(it => it.index == chosen) else likeliest
  found = nightly_cells(rows, column.index)
  notation = Notation.of(found, paste.unit)
  var reading = Reading {
    columns,
    column,
    has_dates,
    has_headings: (header?.cells.size else 0) > 1,
    has_zeros: found.any(cell => cell.figure(notation) == 0),
    unclear_order: if rows.any(row => row.day(:day_first) != row.day(:month_first)) {
      order
    } else {
      none
    },
    unclear_unit: if cells.has_unclear_unit(found) { notation.unit } else { none },
  }

  days = days_of(rows, order, paste.first_date)
    else return Reading { ..reading, outcome: :needs_first_date }
  measure = Measure(header, rows, column.index, likeliest.index, notation, paste.zero_is_missing)
  reading.outcome = gathering.gather(rows, days, measure, edit reading.left_out)
  reading.moved_count = count_moved(rows, days, measure, reading.left_out)
  reading.second_nights = second_nights.named(later_dates, column.index)
  reading
}

// With no column of figures, this lists each dated row that has something in the place of one.
fn unreadable_lines(rows: [Row]) -> List<LeftOut> {
  rows.filter_map(row => {
    date = try row.date
    written = row.cells.filter(cell => cell != date and Cell(cell) != :blank)
    text = written.first_where(cell => cell.bytes.any(c => c.is_digit())) else (try written.first())
    LeftOut { line: row.line, reason: :unreadable(text.trim()) }
  })
}

fn count_moved(rows: [Row], days: [Day?], measure: Measure, left_out: [LeftOut]) -> Int {
  if not has_bedtimes(rows) { return 0 }
  listed = Set.of(left_out.map(it => it.line))
  var count = 0
  for i, row in rows {
    if is_after_midnight(row)
        and not listed.has(row.line)
        and measure.read(row, days[i]) is :recorded(_) {
      count += 1
    }
  }

  count
}

pub fn Reading.diary(self) -> Diary? {
  if @outcome is :ready(found) { found } else { none }
}

// The shuffles' totals are exact for any pasted diary, whichever nights are set aside, unless it's
// leveled. Even then, they are for the moon's count with no allowances.
pub proof fn pasted_figures_add_up_exactly(paste: Paste, study: Study) {
  claim if Reading(paste) returns reading and reading.diary() == study.recorded {
    rivals.adds_up_exactly(study.recorded)
      and (study.levels_figures() or rivals.adds_up_exactly(study.adjusted()))
  }
}

// A row such as "Average, 32.5" isn't a night, so it says nothing of how the nights are written.
fn nightly_cells(rows: [Row], column: Int) -> List<Cell> {
  has_dates = rows.any(row => row.has_date())
  rows.filter(row => row.has_date() or not has_dates).map(row => row.cell(column))
}

// A night that has only a remark doesn't count against the column that the remark is in. A
// figure that can't be read counts for its column, if the only number after it is a remark's.
fn figure_columns(header: Row?, all: [Row]) -> List<Column> {
  rows = all.filter(row => row.has_figure())
  var columns = List<Column>()
  for index in 0..(rows.map(row => row.cells.size).max() else 0) {
    found = rows.filter(row => row.unreadable_column != index).map(row => row.cell(index))
    figures = found.count(cell => cell.is_figure()) + rows.size - found.size
    if figures == 0 or figures < found.count(cell => cell == :unreadable) { continue }
    columns.push(Column { index, name: header?.text(index) else "" })
  }

  columns
}

// Other columns may only hold notes such as "2 coffees", or what follows a comma in a remark.
fn is_clearly_figures(column: Int, header: Row?, rows: [Row]) -> Bool {
  filled = rows.filter(row => row.cells.size > column)
  lacks_heading = header is some(it) and 1 < it.cells.size <= column
  filled.any(
    row => row.unreadable_column == column
      or (Cell(row.text(column)).is_figure() and not row.is_in_remark(column))
  )
    and not lacks_heading
    and 2 * filled.size > rows.count(row => row.has_figure())
}

// The right order reads more of the dates, or else keeps them closer together.
fn likelier_order(rows: [Row]) -> Order {
  if misfit(rows, :month_first) < misfit(rows, :day_first) { :month_first } else { :day_first }
}

fn misfit(rows: [Row], order: Order) -> (Int, Int) {
  days = rows.filter_map(row => row.day(order))
  (rows.size - days.size, (days.max() else 0) - (days.min() else 0))
}

// Without a time in the evening, they may all be times of waking.
fn has_bedtimes(rows: [Row]) -> Bool { rows.any(row => row.hour is some(hour) and hour >= 18) }

fn is_after_midnight(row: Row) -> Bool { row.hour is some(hour) and hour < 6 }

// If there are no dates, each line is the next night, and so a blank line is a missing one.
fn days_of(rows: [Row], order: Order, first_date: time.Date?) -> List<Day?>? {
  claim if result is some(days) { days.size == rows.size }

  // A night keeps its written date, unless its time is before 06:00 and some time is from 18:00 on.
  spec has_evening = any row in rows { row.hour is some(hour) and hour >= 18 }
  claim every i, row in rows {
    if row.has_date() {
      result is some(days)
        and if has_evening and row.hour is some(hour) and hour < 6 and row.day(order) is some(day) {
          days[i] == Day.of(day - 1)
        } else {
          days[i] == row.day(order)
        }
    }
  }

  // A row without a date only gets one in a bare list, counting from its first figure's.
  spec is_bare = every row in rows { not row.has_date() }
  claim every i, row in rows {
    if result is some(days) and not row.has_date() and not is_bare { days[i] is none }
  }

  claim if is_bare and result is some(days) {
    first_date is some(start)
      and rows.find_where(row => row.cell(0).is_figure()) is some(first)
      and every i, day in days { day == Day.of(start.day_number() + i - first) }
  }

  if rows.any(row => row.has_date()) {
    are_bedtimes = has_bedtimes(rows)
    return rows.map(row => {
      day = try row.day(order)
      if are_bedtimes and is_after_midnight(row) { Day.of(day - 1) } else { day }
    })
  }

  start = try first_date
  if not dates.is_plausible(start.year) { return none }
  first_figure = try rows.find_where(row => row.cell(0).is_figure())
  List.filled_by(rows.size, i => Day.of(start.day_number() + i - first_figure))
}
