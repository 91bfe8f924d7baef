// Splits pasted text into rows and cells. It may be from a spreadsheet, a CSV file or a notes app.
import csv
import /site/src/rules/diary { Day }
import ./cells { Cell }
import ./dates { Order }

pub data Row { line: Int, cells: List<Text> }

pub fn Row.text(self, column: Int) -> Text { @cells.get(column)?.trim() else "" }

pub fn Row.cell(self, column: Int) -> Cell { Cell(@text(column)) }

pub fn Row.is_blank(self) -> Bool { @cells.all(cell => cell.is_blank()) }

pub fn Row.has_date(self) -> Bool { @cells.any(cell => is_date(cell)) }

pub fn Row.day(self, order: Order) -> Day? {
  dates.read(try @cells.first_where(cell => is_date(cell)), order)
}

fn is_date(text: Str) -> Bool { Order.all.any(order => dates.read(text, order) is not none) }

pub fn rows(pasted: Str) -> List<Row> {
  text =
    pasted.replace("\u{feff}", "").replace("\u{a0}", " ").replace("\r\n", "\n").replace("\r", "\n")
  separators: [csv.Separator; 3] = ['\t', ';', ',']
  for separator in separators {
    if not text.has(separator) { continue }
    split = split_by(text, separator)
    dated = split.count(row => row.cells.size > 1 and row.has_date())
    if 4 * dated > split.count(row => not row.is_blank()) { return split.map(with_words_split) }
  }

  lines = text.lines()
  List.filled_by(lines.size, i => with_words_split(Row { line: i + 1, cells: [lines[i]] }))
}

fn split_by(text: Str, separator: csv.Separator) -> List<Row> {
  var found = List<Row>()
  var reader = csv.reader_with_blank_lines(text, separator)
  while (reader.next() catch _ { return split_ignoring_quotes(text, separator) }) {
    found.push(Row { line: reader.line, cells: reader.row })
  }

  found
}

// This is for text that isn't valid CSV, as when a note has a stray quote.
fn split_ignoring_quotes(text: Str, separator: csv.Separator) -> List<Row> {
  lines = text.lines()
  List.filled_by(lines.size, i => Row {
    line: i + 1,
    cells: lines[i].split(separator).list().map(cell => cell.replace("\"", "")),
  })
}

// A line that's still in one piece may be a date and its figures, with spaces between them.
fn with_words_split(row: Row) -> Row {
  [only] = row.cells else return row
  words = only.words().list()
  for count in 1..=min(4, words.size) {
    (date, rest) = (words[..count].join(" "), words[count..].join(" "))
    if not is_date(date) { continue }
    var split: List<Text> = [date]
    if Cell(rest).is_figure() {
      split.push(rest)
    } else {
      for word in words[count..] { split.push(word) }
    }

    return Row { line: row.line, cells: split }
  }

  row
}
