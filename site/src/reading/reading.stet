// Turns pasted text into a diary, and accounts for every line that it leaves out.
import /site/src/rules/allowances { Study }
import /site/src/rules/diary { Day, Diary }
import /site/src/rules/rivals
import ./cells { Cell, Notation, Unit }
import ./columns { Column }
import ./dates { Order }
import ./dating
import ./gathering { LeftOut, Outcome }
import ./headers
import ./measure { Measure }
import ./old_saves
import ./paste { Paste }
import ./row { Row }
import ./second_nights { SecondNight }
import ./sheet

pub data Reading {
  outcome: Outcome = :no_figures,
  columns: List<Column> = [],
  column: Column? = none,
  has_dates: Bool,
  has_headings: Bool = false,
  has_zeros: Bool = false,
  // This counts the diary's nights that a bedtime after midnight put on the evening before.
  moved_count: Int = 0,
  // This is the order that was used, if the dates could be read in either.
  unclear_order: Order? = none,
  // This is the unit that plain numbers were taken to be in, if lengths of time are among them.
  unclear_unit: Unit? = none,
  left_out: List<LeftOut> = [],
  second_nights: List<SecondNight> = [],
}

pub fn Reading.new(paste: Paste) -> Reading {
  spec heading = headers.split_off(sheet.rows(paste.text)).0
  spec whole = headers.split_off(sheet.rows(paste.text)).1
  spec likely_order = paste.order else dating.likelier_order(whole)
  spec kept = second_nights.cut_off(heading, whole, likely_order).0
  claim if result.outcome is :ready(made) {
    result.column is some(shown)
      and dating.days_of(kept, likely_order, paste.first_date) is some(dated)
      and any used: Measure {
        used.is_for(
          heading,
          kept,
          shown.index,
          Notation.of(columns.nightly_cells(kept, shown.index), paste.unit),
          paste.zero_is_missing,
        ) and gathering.accounts_for(kept, dated, used, made.nights, result.left_out)
      }
  }

  claim if result.outcome is :ready(made) { made.is_within_a_billion() }

  // No part of a row is cut off without a word.
  claim if result.outcome is :ready(_) {
    every i, row in whole {
      kept[i] == row or any it in result.second_nights { it.line == row.line }
    }
  }

  (header, whole_rows) = headers.split_off(sheet.rows(paste.text))
  order = paste.order else dating.likelier_order(whole_rows)
  (rows, later_dates) = second_nights.cut_off(header, whole_rows, order)
  choices = columns.with_figures(header, rows)
  has_dates = rows.any(row => row.has_date())
  likeliest = columns.likeliest(choices, header, rows)
    else return Reading { has_dates, left_out: unreadable_lines(rows) }
  chosen = paste.column
    else paste.column_by_words.map(place => old_saves.column_of_word(place, choices, rows))
  column = choices.first_where(it => it.index == chosen) else likeliest
  found = columns.nightly_cells(rows, column.index)
  notation = Notation.of(found, paste.unit)
  var reading = Reading {
    columns: choices,
    column,
    has_dates,
    has_headings: (header?.cells.size else 0) > 1,
    has_zeros: found.any(cell => cell.figure(notation) == 0),
    unclear_order: if rows.any(row => row.day(:day_first) != row.day(:month_first)) {
      order
    } else {
      none
    },
    unclear_unit: if cells.has_unclear_unit(found) { notation.unit } else { none },
  }

  days = dating.days_of(rows, order, paste.first_date)
    else return Reading { ..reading, outcome: :needs_first_date }
  measure = Measure(header, rows, column.index, likeliest.index, notation, paste.zero_is_missing)
  reading.outcome = gathering.gather(rows, days, measure, edit reading.left_out)
  reading.moved_count = count_moved(rows, days, measure, reading.left_out)
  reading.second_nights = second_nights.named(later_dates, column.index)
  reading
}

// With no column of figures, this lists each dated row that has something in the place of one.
fn unreadable_lines(rows: [Row]) -> List<LeftOut> {
  rows.filter_map(row => {
    date = try row.date
    written = row.cells.filter(cell => cell != date and Cell(cell) != :blank)
    text = written.first_where(cell => cell.bytes.any(c => c.is_digit())) else (try written.first())
    LeftOut { line: row.line, reason: :unreadable(text.trim()) }
  })
}

// Only the nights that are in the diary count.
fn count_moved(rows: [Row], days: [Day?], measure: Measure, left_out: [LeftOut]) -> Int {
  listed = Set.of(left_out.map(it => it.line))
  dating.moved_rows(rows)
    .count(i => not listed.has(rows[i].line) and measure.read(rows[i], days[i]) is :recorded(_))
}

pub fn Reading.diary(self) -> Diary? {
  if @outcome is :ready(found) { found } else { none }
}

// The shuffles' totals are exact for any pasted diary, whichever nights are set aside, unless it's
// leveled. Even then, they are for the moon's count with no allowances.
pub proof fn pasted_figures_add_up_exactly(paste: Paste, study: Study) {
  claim if Reading(paste) returns reading and reading.diary() == study.recorded {
    rivals.adds_up_exactly(study.recorded)
      and (study.levels_figures() or rivals.adds_up_exactly(study.adjusted()))
  }
}
