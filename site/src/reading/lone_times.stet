// In "2026-03-02 7:30" the time is the night's figure, unless the rest of the diary shows that it's
// a time of day. Then the line has no figure.
import ./cells { Cell }
import ./clock
import ./row { Row }

pub fn set_apart(rows: [Row]) -> List<Row> {
  if rows.all(row => not row.has_date() or (row.is_typed() and row.hour is none)) { return rows }

  times = rows.map(opening_time)
  if times.all(time => time is none) { return rows }

  nights = rows.filter(row => row.has_date_and_figure())
  in_table = nights.filter(row => not row.is_typed())
  typed_count = nights.count(row => row.is_typed() and not is_surely_a_time(row))

  // A table's own times settle it. Other times, or a table with none, only rule out what can't be a
  // length of sleep.
  all_are_times = in_table.any(row => row.hour is not none)
  may_be_times = in_table.size > typed_count or nights.any(row => row.hour is not none)
  List.filled_by(rows.size, i => {
    row = rows[i]
    if times[i] is some(time) and (all_are_times or (may_be_times and is_surely_a_time(row))) {
      with_lone_time(row, time)
    } else {
      row
    }
  })
}

fn with_lone_time(row: Row, time: Text) -> Row {
  date = row.date else panic("a typed line has a date")
  Row {
    line: row.line,
    date,
    hour: clock.first_hour_in(time),
    cells: [date],
    form: :lone_time(time),
  }
}

// Gives the time that stands where a typed line's figure would, or a date that has only its time.
fn opening_time(row: Row) -> Text? {
  :typed(after_date) = row.form else return none
  if row.hour is not none {
    return if after_date.is_empty() { row.date } else { none }
  }

  first = try row.cells.first_where(cell => cell != row.date)
  if first.has(':') and Cell(first) is :hours(_) { first } else { none }
}

fn is_surely_a_time(row: Row) -> Bool {
  opening_time(row) is some(time) and (row.hour is not none or clock.is_no_length_of_sleep(time))
}
