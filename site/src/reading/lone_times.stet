// In "2026-03-02 7:30" the time is the night's figure, unless the rest of the diary shows that it's
// a time of day. Then the line has no figure.
import ./cells { Cell }
import ./clock
import ./layout { Kind }
import ./row { Row }

pub fn set_apart(rows: [Row]) -> List<Row> {
  // This saves the work in a diary that's all typed, and has no times with its dates.
  if rows.all(row => not row.has_date() or (row.is_typed() and row.hour is none)) { return rows }

  times = rows.map(opening_time)
  if times.all(time => time is none) { return rows }

  kind = Kind.after_splitting(rows, is_surely_a_time)
  List.filled_by(rows.size, i => match times[i] {
    some(time) if is_time_of_day(rows[i], kind) => with_lone_time(rows[i], time)
    else => rows[i]
  })
}

// A table's own times settle it. Other times, or a table with none, only rule out what can't be a
// length of sleep.
fn is_time_of_day(row: Row, kind: Kind) -> Bool {
  match kind {
    :tabular_with_times => true
    :tabular | :typed_with_times => is_surely_a_time(row)
    :typed => false
  }
}

fn with_lone_time(row: Row, time: Text) -> Row {
  date = row.date else panic("a typed line has a date")
  Row {
    line: row.line,
    date,
    hour: clock.first_hour_in(time),
    cells: [date],
    form: :lone_time(time),
  }
}

// Gives the time that stands where a typed line's figure would, or a date that has only its time.
fn opening_time(row: Row) -> Text? {
  :typed(after_date) = row.form else return none
  if row.hour is not none {
    return if after_date.is_empty() { row.date } else { none }
  }

  first = try row.cells.first_where(cell => cell != row.date)
  if first.has(':') and Cell(first) is :hours(_) { first } else { none }
}

fn is_surely_a_time(row: Row) -> Bool {
  opening_time(row) is some(time) and (row.hour is not none or clock.is_no_length_of_sleep(time))
}
