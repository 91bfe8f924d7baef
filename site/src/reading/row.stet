// A row is what one line of the pasted text says, cut into cells.
import /site/src/rules/diary { Day }
import ./cells { Cell }
import ./clock
import ./dates { Order, is_date }
import ./pieces { Piece }

pub data Row {
  line: Int,
  date: Text?,
  // This is the hour of the time of day that comes with the date.
  hour: Int? = none,
  cells: List<Text>,
  form: Form = :separated,
  // On a typed line such as "6-7, 2 wakings", all that follows this column is its remark.
  unreadable_column: Int? = none,
}

pub type Form =
  // Its cells were cut at the table's separator, if it has any.
  | separated
  // It was typed by hand, as a date and then these pieces.
  | typed(List<Piece>)
  // It has a time of day in the place of a figure, so its date is its only cell.
  | lone_time(Text)
  // It's part of an earlier row's cell, so it has no date or cells of its own.
  | in_quotes

pub fn Row.new(line: Int, cells: [Text]) -> Row {
  date = cells.first_where(cell => is_date(cell))
  Row { line, date, hour: clock.first_hour_in(date else ""), cells }
}

pub fn Row.text(self, column: Int) -> Text { @cells.get(column)?.trim() else "" }

pub fn Row.cell(self, column: Int) -> Cell { pieces.read_cell(@text(column)) }

pub fn Row.is_typed(self) -> Bool { @form is :typed(_) }

pub fn Row.is_blank(self) -> Bool {
  @form is not :in_quotes and @cells.all(cell => cell.is_blank())
}

// A bare figure has no remark, so it can't be a note such as "2 coffees".
pub fn Row.first_bare_figure(self) -> Int? {
  at = try @cells.find_where(cell => Cell(cell).is_figure())
  if @is_in_remark(at) { none } else { at }
}

pub fn Row.first_figure(self) -> Int? {
  @cells.find_where(cell => pieces.read_cell(cell).is_figure())
}

pub fn Row.has_figure(self) -> Bool { @first_figure() is not none }

// Says whether a cell is only a piece of the remark that follows the row's first figure.
pub fn Row.is_in_remark(self, column: Int) -> Bool {
  if @unreadable_column is some(at) { return at < column }

  // The space shows that the last comma in "2026-03-01,7 woke at 2, 3" isn't one of the table's.
  if not (2 <= column < @cells.size and (@is_typed() or @cells[column].starts_with(" "))) {
    return false
  }

  at = @first_figure() else return false
  if not (0 < at < column) { return false }
  if @is_typed() {
    return @cells[at..column].any(cell => pieces.split(cell).first()?.kind == :word)
  }

  not @cells[at].starts_with(" ") and not Cell(@cells[at]).is_figure()
}

pub fn Row.has_date(self) -> Bool { @date is not none }

pub fn Row.has_date_and_figure(self) -> Bool { @has_date() and @has_figure() }

pub fn Row.day(self, order: Order) -> Day? { dates.read(try @date, order) }
