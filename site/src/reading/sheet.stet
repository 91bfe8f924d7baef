// Splits pasted text into rows and cells. It may be from a spreadsheet, a CSV file or a notes app.
import csv
import ./cells { Cell }
import ./clock
import ./dates { is_date }
import ./layout
import ./lone_times
import ./row { Row }
import ./typed

const line_endings = ["\r\n", "\r", "\u{b}", "\u{c}", "\u{85}", "\u{2028}", "\u{2029}"]

pub fn rows(pasted: Str) -> List<Row> {
  var cleaned = pasted.replace("\u{feff}", "").replace("\u{a0}", " ")
  for ending in line_endings { cleaned = cleaned.replace(ending, "\n") }
  text =
    cleaned.lines().map(line => "{with_dates_whole(clock.with_offsets_marked(line))}\n").join("")
  lines = text.lines()

  // The separator that makes the most rows of a table wins, if any does.
  var best = List<Row>(), most = 0
  separators: [csv.Separator; 3] = ['\t', ';', ',']
  for separator in separators {
    if not text.has(separator) { continue }
    var split = split_by(text, separator)
    for i, is_typed in layout.typed_rows(split, lines, separator) {
      if is_typed { split[i].cells = [lines[split[i].line - 1]] }
    }

    dated = split.count(row => row.cells.size > 1 and row.has_date())
    if dated > most { (best, most) = (split, dated) }
  }

  if most == 0 {
    best = List.filled_by(lines.size, i => Row(i + 1, [lines[i]]))
  }

  found = lone_times.set_apart(with_typed_lines_split(best))
  (found + dated_lines_in_quotes(best, lines)).sorted_by(row => row.line)
}

// Two stray quotes, such as ditto marks, make one cell of all the lines between them. That can't be
// told from a long remark, so a line there that has a date is listed, and not read.
fn dated_lines_in_quotes(found: [Row], lines: [Str]) -> List<Row> {
  starts = Set.of(found.map(row => row.line))
  var quoted = List<Row>()
  for i, line in lines {
    if starts.has(i + 1) { continue }
    plain = line.replace("\"", "").replace("\t", ",").replace(";", ",")
    if plain.split(',').any(cell => typed.cut_date(cell) is not none) {
      quoted.push(Row { line: i + 1, date: none, cells: [], form: :in_quotes })
    }
  }

  quoted
}

// Takes the commas out of each date that they'd cut in two, such as "March 1, 2026". A weekday may
// have a cell of its own, but mustn't be left in the cell of what comes before it.
fn with_dates_whole(line: Str) -> Text {
  if not line.has(',') { return line }
  (first, rest) = typed.cut_date(line) else return line
  var whole: Text = if is_cut_in_two(first) { first.replace(",", " ") } else { first }
  var left = rest
  while typed.cut_at_date(left) is some((before, date, after)) {
    is_run_in = not before.trim().ends_with(",")
    whole.add(before + if is_run_in or is_cut_in_two(date) { date.replace(",", " ") } else { date })
    left = after
  }

  whole + left
}

// Without letters, "7,2,2000" is three figures.
fn is_cut_in_two(date: Str) -> Bool {
  date.cut_last(',').1 is some(end)
    and not is_date(end)
    and date.lower_ascii() != date.upper_ascii()
}

fn split_by(text: Str, separator: csv.Separator) -> List<Row> {
  var found = List<Row>()
  var reader = csv.reader_with_blank_lines(text, separator)
  while (reader.next() catch _ { return split_line_by_line(text, separator) }) {
    found.push(Row(reader.line, reader.row))
  }

  found
}

// This is for text that isn't valid CSV, as when a note has a stray quote.
fn split_line_by_line(text: Str, separator: csv.Separator) -> List<Row> {
  lines = text.lines()
  List.filled_by(lines.size, i => Row(i + 1, cells_of(lines[i], separator)))
}

fn cells_of(line: Str, separator: csv.Separator) -> List<Text> {
  parts = line.split(separator).list()
  var found = List<Text>(), at = 0
  while at < parts.size {
    size = quoted_size(parts[at..]) else 1
    found.push(parts[at..at + size].join("{Char(separator)}").replace("\"", ""))
    at += size
  }

  found
}

// Counts the parts of a cell that has quotes at both ends. There's none if its quote is a stray.
fn quoted_size(parts: [Str]) -> Int? {
  if not parts[0].trim().starts_with("\"") { return none }
  var quotes = 0
  for i, part in parts {
    quotes += part.bytes.count(c => c == '"')
    if quotes % 2 == 0 {
      return if part.trim().ends_with("\"") { i + 1 } else { none }
    }
  }

  none
}

// A line that's still in one piece may be a date and its figures, with spaces between them.
fn with_typed_lines_split(all: [Row]) -> List<Row> {
  var found = List<Row>(), lines = List<typed.Line>()
  for row in all {
    if row.cells is [only] and typed.Line.of(row.line, only) is some(line) {
      lines.push(line)
    } else {
      found.push(row)
    }
  }

  start = layout.shared_column(found, lines.size)
  has_other_figures = found.any(row => row.has_date_and_figure())
  for i, cells in typed.in_columns(lines, has_other_figures) {
    date = lines[i].date
    hour = clock.first_hour_in(date) else hour_before_figures(cells.texts)
    found.push(Row {
      line: lines[i].number,
      date,
      hour,
      cells: List.filled(start, date) + cells.texts,
      form: :typed(lines[i].pieces),
      unreadable_column: cells.unreadable_place.map(place => start + place),
    })
  }

  found
}

// In "2026-03-01 11:10 PM 7.5" the time goes with the date, but a bare 23:10 there is a figure.
fn hour_before_figures(cells: [Text]) -> Int? {
  first_figure = try cells.find_where(cell => Cell(cell).is_figure())
  if first_figure == 0 { none } else { clock.opening_hour(cells[0]) }
}
