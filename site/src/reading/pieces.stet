// Cuts what's written about a night into figures and words. A figure may run over several words, as
// "6 hours 30 minutes" does, and is then still one piece.
import ./cells { Cell }
import ./clock
import ./dates
import ./spelling { endings, letters, plain }

// A word begins a remark. A mark such as "=" doesn't, and nor does something garbled such as "6-7".
// Only a typed line has a date among its pieces.
pub type Kind = figure | dash | blank | mark | word | garbled | date
pub data Piece { text: Text, kind: Kind }

const most_words_in_a_figure = 4

// No number or unit begins with one of these letters.
const never_in_a_figure = ascii_set_where(c => c is 'a'..='z' and c is not ('h' | 'm'))
const numerals = ascii_set("0123456789.")
const dashes = ["-", "--", "–", "—"]
const fractions = ["1/2", "1/4", "3/4", "½", "¼", "¾"]

const things_counted = [
  "time", "waking", "wakeup", "wake-up", "coffee", "cup", "drink", "glass", "beer",
]

pub fn split(text: Str) -> List<Piece> {
  spaced = with_spaces(text)
  words = spaced.words().list()
  var found = List<Piece>(), at = 0
  while at < words.size {
    size = figure_size(words[at..])
    whole = words[at..at + max(size, 1)].join(" ")
    more = if size > 0 { sequel_size(whole, words[at + size..]) } else { 0 }

    found.push(
      if more > 0 {
        Piece { text: words[at..at + size + more].join(" "), kind: :garbled }
      } else {
        Piece(whole)
      }
    )
    at += max(size, 1) + more
  }

  found
}

// Reads a table's cell, in which a figure may have a dash before it or a remark after it.
pub fn read_cell(text: Str) -> Cell {
  bare = Cell(text)
  if bare != :unreadable or text.trim()[0] is 'a'..='z' | 'A'..='Z' { return bare }

  all = split(text)
  start = all.find_where(it => it.kind == :word) else all.size
  if start < all.size and not is_remark(all[start..]) { return :unreadable }
  match all[..start].filter(it => it.kind is not (:dash | :mark)) {
    [] if all.first()?.kind == :dash => :blank
    [only] if all[0].kind != :mark => Cell(only.text)
    else => :unreadable
  }
}

// Gives the remark in "- about 6", or in any text that has a dash before its first word.
pub fn remark_after_dash(all: [Piece]) -> Text? {
  start = try all.find_where(it => it.kind == :word)
  if all[..start].any(it => dashes.has(it.text)) {
    all[start..].map(it => it.text).join(" ")
  } else {
    none
  }
}

// What follows the number in "11:10 PM", "1 March" or "1 März 2026" isn't a remark.
fn is_remark(words: [Piece]) -> Bool {
  (first, second) = (plain(words[0].text), words.get(1))
  is_month = dates.named_month(first) is not none and not (first == "may" and second?.kind == :word)
  has_year = second?.text.to_int() is some(year) and dates.is_plausible(year)
  words.any(it => it.is_prose()) and not is_month and not has_year
}

// This is any word but those that go with a time of day.
pub fn Piece.is_prose(self) -> Bool {
  word = plain(@text)
  @kind == :word and not clock.is_am_or_pm(word) and not dates.is_weekday(word)
}

// Something garbled such as "6-7" or "??" was meant for a figure, unless it tells the time of day.
pub fn Piece.is_unreadable_figure(self) -> Bool {
  if @kind == :garbled {
    not clock.tells_the_time(@text)
  } else {
    @kind == :mark and @text.has('?')
  }
}

// Parts a figure from a remark that's run into it, as in "7:30,wine", "7—awful" or "7(ill)".
fn with_spaces(text: Str) -> Text {
  chars = text.char_list()
  var spaced = ""
  for i, char in chars {
    next = (chars.get(i + 1) else ' ').lower_ascii()
    if char is '(' | '–' | '—' and next is 'a'..='z' { spaced.push(' ') }
    spaced.push_char(char)

    // The comma in "11 PM,7.5" can't be a decimal mark.
    if char == ';'
        or (char == ',' and (not next.is_digit() or clock.ends_with_twelve_hour_time(spaced))) {
      spaced.push(' ')
    }
  }

  spaced
}

fn Piece.new(written: Str) -> Piece {
  if dashes.has(written) { return Piece { text: written, kind: :dash } }
  if written is "," | ";" { return Piece { text: "", kind: :blank } }
  text = written.trim_end_chars(endings)
  if not text.is_empty() and Cell(text) != :unreadable {
    return Piece { text, kind: if Cell(text) == :blank { :blank } else { :figure } }
  }

  first = plain(written).get(0) else return Piece { text: written, kind: :mark }
  Piece { text: written, kind: if first.is_digit() { :garbled } else { :word } }
}

// Counts the words of the longest figure that these begin with.
fn figure_size(words: [Str]) -> Int {
  if not words[0].bytes.any(c => c.is_digit()) { return 0 }
  candidates = words.first_items(most_words_in_a_figure)
  most =
    candidates.find_where(word => word.bytes.skip(0, never_in_a_figure) > 0) else candidates.size
  for size in reverse 1..=most {
    // The 5 in "7h 5" is minutes, but the 2 in "7h 2 wakings" or in "7h 2 85" isn't.
    (last, next) = (words[size - 1], words.get(size) else "")
    is_lone_digit = size > 1 and last.size == 1 and last[0].is_digit()
    if is_lone_digit and (is_count(last, next) or Cell(plain(next)).is_figure()) { continue }
    if size > 1 and (clock.is_twelve_hour_time(last, next) or is_hours(last, next)) { continue }
    if Cell(words[..size].join(" ").trim_end_chars(endings)).is_figure() { return size }
  }

  0
}

fn is_hours(number: Str, word: Str) -> Bool {
  number.parse_digits(10) is some(0..=24) and plain(word) is "h" | "hr" | "hrs" | "hour" | "hours"
}

// Says whether the word is what the number counts, as in "3 times" or "1 beer".
pub fn is_count(number: Str, word: Str) -> Bool {
  noun = plain(word)
  if number == "1" { return things_counted.has(noun) }
  is_plural =
    noun.size > 3 and noun.ends_with("s") and not ["ss", "us", "is"].has(noun.last_bytes(2))
  is_plural and number.parse_digits(10) is not none
}

// Counts the words that may be more of this figure, though they can't be read as a part of it.
fn sequel_size(written: Str, after: [Str]) -> Int {
  next = after.first() else ""
  if clock.is_twelve_hour_time(written, next) or (written.has(':') and clock.is_offset(next)) {
    return 1
  }

  figure = written.trim_end_chars(endings)
  if after.first_items(3).map(plain) is ["and", "a", "half" | "quarter"] { return 3 }
  size = if after is ["and" | "&" | "+", ..] { 2 } else { 1 }
  word = after.get(size - 1) else return 0
  if fractions.has(plain(word)) and not figure.has('.') and not figure.has(':') { return size }
  if not word[0].is_digit() { return 0 }

  attached = plain(word).trim_start_chars(numerals)
  ending = if attached.is_empty() { plain(after.get(size) else "") } else { attached }
  unit = ending[..ending.bytes.skip(0, letters)]
  lacks_minutes = Cell(figure) is :hours(_) and Cell("{figure} 0m").is_figure()

  // This is like "45?" or "30ish".
  is_smudged = Piece(word).kind == :garbled
    and word.first_bytes(2).parse_digits(10) is not none
    and word.bytes.count(c => c.is_digit()) == 2
    and not clock.is_am_or_pm(attached)
  is_minutes = ["m", "mn"].has(unit) or unit.starts_with("min") or is_smudged
  is_seconds = Cell(figure) is not :number(_) and (unit == "s" or unit.starts_with("sec"))
  if not ((lacks_minutes and is_minutes) or is_seconds) { return 0 }
  if attached.is_empty() and not unit.is_empty() { size + 1 } else { size }
}
