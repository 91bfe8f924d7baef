// Reads a date as people and their sleep trackers write it.
import time
import /site/src/rules/diary { Day }

// This only matters for a date such as 3/4/2026.
pub type Order = day_first | month_first

const weekdays = ["monday", "tuesday", "wednesday", "thursday", "friday", "saturday", "sunday"]

// Nobody sleeps so long, so from this hour on it's a time of day.
pub const afternoon = 16

const digits = ascii_set("0123456789")
const clock_marks = ascii_set("0123456789:.")
const signs = ascii_set("+-")
const letters = ascii_set_where(c => c is 'a'..='z')

// A weekday before the date, and a time after it, are ignored.
pub fn read(text: Str, order: Order) -> Day? {
  [first, second, third] = parts_of(text) else return none
  (year, month, day) = if first.size == 4 and first.parse_digits(10) is not none {
    (first, second, third)
  } else if named_month(first) is not none
      or (order == :month_first and named_month(second) is none) {
    (third, first, second)
  } else {
    (third, second, first)
  }

  month_number = named_month(month) else (try month.to_int())
  time.Date.of(try read_year(year, text), month_number, try read_ordinal(day))?.day_number()
}

pub fn is_date(text: Str) -> Bool { Order.all.any(order => read(text, order) is not none) }

// A night ends on the date that it began, or on the next.
pub fn ends_night(start: Str, end: Str, order: Order) -> Bool {
  read(start, order) is some(first) and read(end, order) is some(last) and 0 <= last - first <= 1
}

// Gives the hour of the time that follows a date, as in "2026-03-01T23:10" or "3/1/2026 11:10 PM".
pub fn hour_after_date(text: Str) -> Int? {
  for at in 1..text.size {
    if text[at - 1] == ':' and text[at].is_digit() {
      return opening_hour(text[text[..at - 1].trim_end_chars(digits).size..])
    }
  }

  none
}

// Gives the hour, from 0 to 24, of a time such as "23:10", "11:10 PM" or "11pm" that opens the
// text.
pub fn opening_hour(text: Str) -> Int? {
  hour = try text[..text.bytes.skip(0, digits)].parse_digits(10)
  after = text.trim_start_chars(clock_marks)
    .replace("\u{202f}", " ")
    .trim()
    .lower_ascii()
    .replace(".", "")
  match after[..after.bytes.skip(0, letters)] {
    "am" if hour <= 12 => hour % 12
    "pm" if hour <= 12 => hour % 12 + 12
    else => if hour <= 24 and text.trim_start_chars(digits).starts_with(":") { hour } else { none }
  }
}

// A very short sleep is written as 0:30, and not as 00:30.
pub fn is_no_length_of_sleep(time: Str) -> Bool {
  time.starts_with("00:") or (opening_hour(time) is some(hour) and hour >= afternoon)
}

// Says whether a word begins with a zone such as -05:00.
pub fn is_zone(word: Str) -> Bool {
  word.size >= 6 and signs.has(word[0]) and word[3] == ':' and word.bytes.skip(1, clock_marks) == 6
}

// Says whether a time has a zone run into it, as "07:10Z" and "07:10+0100" do.
pub fn has_zone(time: Str) -> Bool {
  after = time.trim_start_chars(clock_marks)
  opening_hour(time) is not none
    and (after.starts_with("Z")
      or (after.get(0) is some('+' | '-') and after.bytes.skip(1, digits) == 5))
}

// Gives a zone such as -0500 or +01 its colon, so that it isn't taken for a number.
pub fn with_zones_marked(line: Str) -> Text {
  if not line.has(':') { return line }
  words = line.split(' ').list()
  marked = List.filled_by(words.size, i => {
    word = words[i]
    end = if word.get(0) is some('+' | '-') { word.bytes.skip(1, clock_marks) } else { 0 }
    if end is not (3 | 5) or not ends_with_time(words[..i].last_items(3).join(" ")) {
      return "{word}"
    }

    (hours, minutes) = (word[1..3], if end == 5 { word[3..5] } else { "00" })
    is_offset = hours.parse_digits(10) is some(0..=14)
      and minutes is "00" | "30" | "45"
      and (end == 5 or hours[0] == '0')
    if is_offset { "{word[..3]}:{minutes}{word[end..]}" } else { "{word}" }
  })

  marked.join(" ")
}

fn ends_with_time(text: Str) -> Bool {
  var plain = text.lower_ascii().replace(".", "")
  for word in ["utc", "gmt", "am", "pm"] { plain = plain.trim().trim_suffix(word).trim() }
  plain.trim_end_chars(digits).ends_with(":") and not plain.ends_with(":")
}

pub fn is_weekday(part: Str) -> Bool { weekdays.any(name => abbreviates(part, name)) }

fn parts_of(text: Str) -> List<Text> {
  var spaced = text.trim().lower_ascii()
  if spaced.size > 10 and spaced[10] == 't' and spaced[4] == '-' { spaced.truncate(10) }
  for mark in ["-", "/", ".", ","] { spaced = spaced.replace(mark, " ") }

  var parts = List<Text>()
  for word in spaced.words() {
    part = word.strip_suffix(":") else word
    if part.has(':') { break }
    if not is_weekday(part) { parts.push(part) }
  }

  parts
}

fn abbreviates(part: Str, name: Str) -> Bool {
  part.size >= 3 and not part[0].is_digit() and name.lower_ascii().starts_with(part)
}

pub fn named_month(part: Str) -> Int? {
  time.month_names.find_where(name => abbreviates(part, name)).map(index => index + 1)
}

// A short year has to be joined to the rest, since in "Mar 5 45" the 45 is a figure.
fn read_year(part: Str, whole_text: Str) -> Int? {
  year = try part.to_int()
  if part.size == 2 and ["-", "/", "."].any(mark => whole_text.contains("{mark}{part}")) {
    return if year < 70 { 2000 + year } else { 1900 + year }
  }

  if is_plausible(year) { year } else { none }
}

pub fn is_plausible(year: Int) -> Bool { 1900 <= year < 2200 }

fn read_ordinal(part: Str) -> Int? {
  for ending in ["st", "nd", "rd", "th"] {
    if part.strip_suffix(ending) is some(number) { return number.to_int() }
  }

  part.to_int()
}
