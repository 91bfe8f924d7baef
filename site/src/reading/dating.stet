// Gives each row its night. That takes a guess at the order of the dates, and moves a bedtime after
// midnight to the evening before.
import time
import /site/src/rules/diary { Day }
import ./dates { Order }
import ./row { Row }

// The right order reads more of the dates, or else keeps them closer together.
pub fn likelier_order(rows: [Row]) -> Order {
  if misfit(rows, :month_first) < misfit(rows, :day_first) { :month_first } else { :day_first }
}

fn misfit(rows: [Row], order: Order) -> (Int, Int) {
  days = rows.filter_map(row => row.day(order))
  (rows.size - days.size, (days.max() else 0) - (days.min() else 0))
}

// Without a time in the evening, they may all be times of waking.
fn has_bedtimes(rows: [Row]) -> Bool { rows.any(row => row.hour is some(hour) and hour >= 18) }

// Gives the positions of the rows that `days_of` puts on the evening before their dates.
pub fn moved_rows(rows: [Row]) -> List<Int> {
  if not has_bedtimes(rows) { return [] }
  List.filled_by(rows.size, i => i).filter(i => is_after_midnight(rows[i]))
}

fn is_after_midnight(row: Row) -> Bool { row.hour is some(hour) and hour < 6 }

// If there are no dates, each line is the next night, and so a blank line is a missing one.
pub fn days_of(rows: [Row], order: Order, first_date: time.Date?) -> List<Day?>? {
  claim if result is some(days) { days.size == rows.size }

  // A night keeps its written date, unless its time is before 06:00 and some time is from 18:00 on.
  spec has_evening = any row in rows { row.hour is some(hour) and hour >= 18 }
  claim every i, row in rows {
    if row.has_date() {
      result is some(days)
        and if has_evening and row.hour is some(hour) and hour < 6 and row.day(order) is some(day) {
          days[i] == Day.of(day - 1)
        } else {
          days[i] == row.day(order)
        }
    }
  }

  // A row without a date only gets one in a bare list, counting from its first figure's.
  spec is_bare = every row in rows { not row.has_date() }
  claim every i, row in rows {
    if result is some(days) and not row.has_date() and not is_bare { days[i] is none }
  }

  claim if is_bare and result is some(days) {
    first_date is some(start)
      and rows.find_where(row => row.cell(0).is_figure()) is some(first)
      and every i, day in days { day == Day.of(start.day_number() + i - first) }
  }

  if rows.any(row => row.has_date()) {
    are_bedtimes = has_bedtimes(rows)
    return rows.map(row => {
      day = try row.day(order)
      if are_bedtimes and is_after_midnight(row) { Day.of(day - 1) } else { day }
    })
  }

  start = try first_date
  if not dates.is_plausible(start.year) { return none }
  first_figure = try rows.find_where(row => row.cell(0).is_figure())
  List.filled_by(rows.size, i => Day.of(start.day_number() + i - first_figure))
}
