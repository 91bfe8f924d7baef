// Reads lines that were typed by hand. Each has a date, then its figures, and perhaps a remark.
import ./cells { Cell }
import ./dates { Order }
import ./pieces { Piece }
import ./spelling { plain }

pub data Line { number: Int, date: Text, pieces: List<Piece> }

// `unreadable_place` is that of a figure which can't be read, and has only a remark after it.
pub data Cells { texts: List<Text>, unreadable_place: Int? }

const most_words_in_a_date = 6
const shortest_date = "1/3/26".size
const breaks = ascii_set(" \t,;")

// Gives the date that a line opens with, and the rest of the line.
pub fn cut_date(line: Str) -> (Str, Str)? {
  var end = 0
  for _ in 0..most_words_in_a_date {
    start = line.bytes.skip(end, breaks)
    if start == line.size { break }
    end = word_end(line, start)
    if dates.is_date(line[..end]) { return (line[..end], line[end..]) }
  }

  none
}

// Gives what comes before the first date anywhere in the text, that date, and the rest.
pub fn cut_at_date(text: Str) -> (Str, Str, Str)? {
  if text.size < shortest_date { return none }
  var starts = List<Int>(), end = 0
  loop {
    start = text.bytes.skip(end, breaks)
    if start == text.size { return none }
    end = word_end(text, start)
    word = text[start..end]
    if word[0] is '0'..='9' | 'a'..='z' | 'A'..='Z' { starts.push(start) }
    if not is_sign_of_a_date(word, text[text.bytes.skip(end, breaks)..]) { continue }

    // A weekday and a day may come first. With a line break lost, "62026-03-03" is 6 and a date.
    opening = word.cut('-').0
    has_year = opening.size > 4 and opening.bytes[opening.size - 4..].all(c => c.is_digit())
    run_in: List<Int> = if has_year { [start + opening.size - 4] } else { [] }
    for from in starts.last_items(3) + run_in {
      if cut_date(text[from..]) is some((date, rest)) and from + date.size >= end {
        return (text[..from], date, rest)
      }
    }
  }
}

// Among figures, "7 2 2000" and "7 5.25" aren't dates. One has two marks alike, or a month's name.
fn is_sign_of_a_date(word: Str, rest: Str) -> Bool {
  ["-", "/", "."].any(mark => word.count(mark) >= 2)
    or (not word[0].is_digit()
      and rest.get(0)?.is_digit() == true
      and dates.named_month(plain(word)) is not none)
}

fn word_end(text: Str, start: Int) -> Int {
  start + (text.bytes[start..].find_in(breaks) else (text.size - start))
}

pub fn has_figure_after_date(text: Str) -> Bool {
  line = Line.of(0, text) else return false
  line.pieces.first_where(it => it.kind != :dash)?.kind == :figure
}

// Says whether a figure that can't be read comes before any that can, and before any word.
pub fn opens_unreadably(text: Str) -> Bool {
  line = Line.of(0, text) else return false
  line.places().first_where(it => it.kind == :figure or it.is_unreadable_figure()) is some(first)
    and first.kind != :figure
}

pub fn Line.of(number: Int, text: Str) -> Line? {
  (date, rest) = try cut_date(text)

  // After a comma with no space, as in "2026-03-01,7,2", the others aren't decimal marks either.
  is_tight = rest.starts_with(",") and not rest.starts_with(", ")
  spaced: Text = if is_tight { rest.replace(",", ", ") } else { rest }
  var found = pieces_after_date(spaced)

  // In "2026-03-01-7:30", what the date takes for a time of day may be the figure.
  (day, time) = date.trim_suffix(":").cut_last('-')
  is_run_in = not day.has(':') and Cell(time else "") is :hours(_)
  if is_run_in and found.first()?.kind != :figure {
    found.insert(0, Piece { text: date, kind: :garbled })
  }

  Line { number, date, pieces: found }
}

// A later date is kept in one piece, so that the 3 in "7h 3 March 2026" isn't taken for minutes.
fn pieces_after_date(text: Str) -> List<Piece> {
  var found = List<Piece>(), rest = text
  loop {
    rest = rest.trim().trim_prefix(",").trim_prefix(";")
    (before, date, after) = cut_at_date(rest) else return found + pieces.split(rest)
    found.append(pieces.split(before))
    found.push(Piece { text: date, kind: :date })
    rest = after
  }
}

fn Line.remark_start(self) -> Int { @pieces.find_where(it => it.kind == :word) else @pieces.size }

// These are the places for figures, some of which may be blank or garbled.
fn Line.places(self) -> [Piece] {
  last = @pieces[..@remark_start()].find_last_where(it => it.kind is :figure | :garbled | :date)
    else return []
  @pieces[..last + 1]
}

fn Line.has_figure(self) -> Bool { @places().any(it => it.kind == :figure) }

// Gives the place of the "6-7" in "6-7, 2 wakings", whose first number has a remark and so only
// belongs to that remark.
fn Line.unreadable_place(self) -> Int? {
  at = try @places().find_where(it => it.kind == :figure)
  if at + 1 < @places().size or @remark_start() == @pieces.size { return none }
  @pieces[..at].find_where(it => it.is_unreadable_figure())
}

fn Line.has_dash(self) -> Bool { @pieces.first()?.kind == :dash }

fn Line.skipping(self, count: Int) -> Line { Line { ..self, pieces: @pieces[count..] } }

// Gives each line's cells. Remarks go to the right of all the lines' figures, so that a number in
// one never shares a column with them. `has_other_figures` says that a table's rows have some too.
pub fn in_columns(written: [Line], has_other_figures: Bool) -> List<Cells> {
  nights = without_end_dates(written, has_other_figures)
  lines =
    without_dashes(if has_other_figures { nights } else { without_label(without_weekdays(nights)) })
  width = max(1, lines.map(line => line.places().size).max() else 0)
  lines.map(line => Cells { texts: line.cells(width), unreadable_place: line.unreadable_place() })
}

fn Line.cells(self, width: Int) -> List<Text> {
  if @is_missing() { return [] }

  // This has the line reported, whichever column is chosen.
  if not @has_figure() {
    return List.filled(width, @pieces.map(it => it.text).join(" "))
  }

  var cells = @places().map(it => it.text)
  cells.grow_by(width - cells.size, "")
  cells + @pieces[@remark_start()..].map(it => it.text)
}

fn Line.is_missing(self) -> Bool {
  if pieces.remark_after_dash(@pieces) is not none { return false }
  last = @pieces[..@remark_start()].last_where(it => it.kind != :mark)
    else return @remark_start() == @pieces.size
  last.kind is :dash | :blank and not @has_figure()
}

// A dash after the date is punctuation, unless at least half of the lines that have figures open
// with a longer run of them than this one has. Then it stands for the figure that this line lacks.
fn without_dashes(lines: [Line]) -> List<Line> {
  recorded = lines.filter(line => line.has_figure())
  widths = recorded
    .map(line => line.pieces.find_where(it => it.kind != :figure) else line.pieces.size)
    .sorted()
  usual_width = widths.get(widths.size / 2) else 0
  lines.map(
    line => line.skipping(if line.has_dash() and line.places().size > usual_width { 1 } else { 0 })
  )
}

// "2026-03-01 to 2026-03-02 7.5" is one night. Its end stays as a column if every night has one. So
// it does if some line has a second night, since "2/3/2026 2/4/2026 8" may then be two months'.
fn without_end_dates(lines: [Line], has_other_figures: Bool) -> List<Line> {
  all_have_ends = not has_other_figures
    and lines.all(
      line => line.end_date() is not none or not line.pieces.any(it => it.kind == :figure)
    )
  is_column = all_have_ends or lines.any(line => line.has_date_after_figure())
  lines.map(line => line.skipping(match line.end_date() {
    none => 0
    some(at) => if is_column { at } else { at + 1 }
  }))
}

fn Line.has_date_after_figure(self) -> Bool {
  at = @places().find_where(it => it.kind == :figure) else return false
  @places()[at..].any(it => it.kind == :date)
}

fn Line.end_date(self) -> Int? {
  at = try @pieces.find_where(it => it.kind != :dash and it.text != "to")
  is_end = @pieces[at].kind == :date
    and Order.all.any(order => dates.ends_night(@date, @pieces[at].text, order))
  if is_end { at } else { none }
}

// "Sat" could begin a remark, so it's only a weekday if no line has its figure before any word.
fn without_weekdays(lines: [Line]) -> List<Line> {
  if lines.any(line => line.has_figure()) { return lines }
  lines.map(line => {
    at = line.remark_start()
    is_weekday = line.pieces.get(at) is some(word) and dates.is_weekday(plain(word.text))
    line.skipping(if is_weekday { at + 1 } else { 0 })
  })
}

// Likewise, words that keep coming before the figure, as in "slept 7.5", are then its label.
fn without_label(lines: [Line]) -> List<Line> {
  if lines.any(line => line.has_figure()) { return lines }
  openings = lines.filter_map(line => line.words_before_figure()).group_by(words => words)
  some([label, _, ..]) = openings.values().max_by(same => same.size) else return lines
  lines.map(line => {
    has_label = line.pieces.map(it => plain(it.text)).starts_with(label)
    line.skipping(if has_label { label.size } else { 0 })
  })
}

// There are none if the number only counts something, as in "woke 3 times", or follows a figure
// that can't be read.
fn Line.words_before_figure(self) -> List<Text>? {
  at = try @pieces.find_where(it => it.kind == :figure)
  if pieces.is_count(@pieces[at].text, @pieces.get(at + 1)?.text else "") { return none }
  if @pieces[..at].any(it => it.is_unreadable_figure()) { return none }
  last_word = try @pieces[..at].find_last_where(it => it.kind == :word)
  @pieces[..last_word + 1].map(it => plain(it.text))
}
