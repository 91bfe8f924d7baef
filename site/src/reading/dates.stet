// Reads a date as people and their sleep trackers write it.
import time
import /site/src/rules/diary { Day }

// This only matters for a date such as 3/4/2026.
pub type Order = day_first | month_first

const weekdays = ["monday", "tuesday", "wednesday", "thursday", "friday", "saturday", "sunday"]

// A weekday before the date, and a time after it, are ignored.
pub fn read(text: Str, order: Order) -> Day? {
  [first, second, third] = parts_of(text) else return none
  (year, month, day) = if first.size == 4 and first.parse_digits(10) is not none {
    (first, second, third)
  } else if named_month(first) is not none
      or (order == :month_first and named_month(second) is none) {
    (third, first, second)
  } else {
    (third, second, first)
  }

  month_number = named_month(month) else (try month.to_int())
  time.Date.of(try read_year(year, text), month_number, try read_ordinal(day))?.day_number()
}

pub fn is_date(text: Str) -> Bool { Order.all.any(order => read(text, order) is not none) }

// A night ends on the date that it began, or on the next.
pub fn ends_night(start: Str, end: Str, order: Order) -> Bool {
  read(start, order) is some(first) and read(end, order) is some(last) and 0 <= last - first <= 1
}

pub fn is_weekday(part: Str) -> Bool { weekdays.any(name => abbreviates(part, name)) }

fn parts_of(text: Str) -> List<Text> {
  var spaced = text.trim().lower_ascii()
  if spaced.size > 10 and spaced[10] == 't' and spaced[4] == '-' { spaced.truncate(10) }
  for mark in ["-", "/", ".", ","] { spaced = spaced.replace(mark, " ") }

  var parts = List<Text>()
  for word in spaced.words() {
    part = word.strip_suffix(":") else word
    if part.has(':') { break }
    if not is_weekday(part) { parts.push(part) }
  }

  parts
}

fn abbreviates(part: Str, name: Str) -> Bool {
  part.size >= 3 and not part[0].is_digit() and name.lower_ascii().starts_with(part)
}

pub fn named_month(part: Str) -> Int? {
  time.month_names.find_where(name => abbreviates(part, name)).map(index => index + 1)
}

// A short year has to be joined to the rest, since in "Mar 5 45" the 45 is a figure.
fn read_year(part: Str, whole_text: Str) -> Int? {
  year = try part.to_int()
  if part.size == 2 and ["-", "/", "."].any(mark => whole_text.contains("{mark}{part}")) {
    return if year < 70 { 2000 + year } else { 1900 + year }
  }

  if is_plausible(year) { year } else { none }
}

pub fn is_plausible(year: Int) -> Bool { 1900 <= year < 2200 }

fn read_ordinal(part: Str) -> Int? {
  for ending in ["st", "nd", "rd", "th"] {
    if part.strip_suffix(ending) is some(number) { return number.to_int() }
  }

  part.to_int()
}
