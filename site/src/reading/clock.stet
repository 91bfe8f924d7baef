// Recognizes times of day and their zones, so that neither is taken for a figure.
import ./cells { Cell }
import ./spelling { digits, endings, letters, plain, signs }

// These are the halves of a twelve-hour clock's day. A word's last dot is only punctuation.
table Half | dotted: Str | first_hour: Int {
  am       | "a.m"       | 0
  pm       | "p.m"       | 12
}

// Nobody sleeps so long, so from this hour on it's a time of day.
const afternoon = 16

const clock_marks = ascii_set("0123456789:.")

// Gives the hour of the first time in the text, as in "2026-03-01T23:10" or "3/1/2026 11:10 PM".
pub fn first_hour_in(text: Str) -> Int? {
  for at in 1..text.size {
    if text[at - 1] == ':' and text[at].is_digit() {
      return opening_hour(text[text[..at - 1].trim_end_chars(digits).size..])
    }
  }

  none
}

// Gives the hour, from 0 to 24, of a time such as "23:10", "11:10 PM" or "11pm" that opens the
// text.
pub fn opening_hour(text: Str) -> Int? {
  hour = try text[..text.bytes.skip(0, digits)].parse_digits(10)
  after = text.trim_start_chars(clock_marks)
    .replace("\u{202f}", " ")
    .trim()
    .lower_ascii()
    .replace(".", "")
  if hour <= 12 and Half.from_name(after[..after.bytes.skip(0, letters)]) is some(half) {
    return half.first_hour + hour % 12
  }

  if hour <= 24 and text.trim_start_chars(digits).starts_with(":") { hour } else { none }
}

// The word has to be plain, so "P.M." is passed as "p.m".
pub fn is_am_or_pm(word: Str) -> Bool { Half.all.any(it => word == it.name or word == it.dotted) }

// Says whether two words are a time together, as "11:10" and "PM" are.
pub fn is_twelve_hour_time(number: Str, word: Str) -> Bool {
  number.cut(':').0.to_float() is some(hour)
    and hour < 13.0
    and number[number.size - 1].is_digit()
    and is_am_or_pm(plain(word))
}

pub fn ends_with_twelve_hour_time(text: Str) -> Bool {
  end = text.last_bytes(8).trim_end_chars(endings).lower_ascii()
  before = Half.all.filter_map(it => end.strip_suffix(it.name) else end.strip_suffix(it.dotted))
  before.any(it => it.trim_end().bytes.last()?.is_digit() == true)
}

pub fn is_too_long_for_sleep(cell: Cell) -> Bool {
  cell is :hours(hours) and hours.value >= F64(afternoon)
}

// A very short sleep is written as 0:30, and not as 00:30.
pub fn is_no_length_of_sleep(time: Str) -> Bool {
  time.starts_with("00:") or (opening_hour(time) is some(hour) and hour >= afternoon)
}

// Says whether something that isn't a figure tells the time, as "11pm" and "23:00-06:30" do.
pub fn tells_the_time(text: Str) -> Bool {
  is_no_length_of_sleep(text)
    or is_offset(text)
    or has_zone_run_in(text)
    or ends_with_twelve_hour_time(text)
    or (text.count(":") >= 2 and not is_range_of_lengths(text))
}

// "6:30-7:00" is too short to be a night from bedtime to waking.
fn is_range_of_lengths(text: Str) -> Bool {
  (from, to) = text.trim_end_chars(endings).cut('-')
  Cell(from) is :hours(start)
    and Cell(to else "") is :hours(end)
    and 0.0 < end.value - start.value <= 2.0
}

// A time may have a zone's name after it, or run "to" another.
pub fn may_follow_a_time(word: Str) -> Bool { is_zone_name(word) or word == "to" }

// This is like "CET" or "Europe/Oslo".
fn is_zone_name(word: Str) -> Bool { word.bytes.all(c => c is 'A'..='Z') or word.has('/') }

// Says whether a word begins with a zone's offset, such as -05:00.
pub fn is_offset(word: Str) -> Bool {
  word.size >= 6 and signs.has(word[0]) and word[3] == ':' and word.bytes.skip(1, clock_marks) == 6
}

// This is like "07:10Z" or "07:10+0100".
fn has_zone_run_in(time: Str) -> Bool {
  after = time.trim_start_chars(clock_marks)
  opening_hour(time) is not none
    and (after.starts_with("Z")
      or (after.get(0) is some('+' | '-') and after.bytes.skip(1, digits) == 5))
}

// Gives an offset such as -0500 or +01 its colon, so that it isn't taken for a number.
pub fn with_offsets_marked(line: Str) -> Text {
  if not line.has(':') { return line }
  words = line.split(' ').list()
  marked = List.filled_by(words.size, i => {
    word = words[i]
    end = if word.get(0) is some('+' | '-') { word.bytes.skip(1, clock_marks) } else { 0 }
    if end is not (3 | 5) or not may_precede_an_offset(words[..i].last_items(3).join(" ")) {
      return "{word}"
    }

    (hours, minutes) = (word[1..3], if end == 5 { word[3..5] } else { "00" })
    is_plausible = hours.parse_digits(10) is some(0..=14)
      and minutes is "00" | "30" | "45"
      and (end == 5 or hours[0] == '0')
    if is_plausible { "{word[..3]}:{minutes}{word[end..]}" } else { "{word}" }
  })

  marked.join(" ")
}

// An offset follows a time that has a colon, as in "23:10 -0500" or "11:10 PM GMT -0500".
fn may_precede_an_offset(text: Str) -> Bool {
  var time = text.lower_ascii().replace(".", "")
  for word in ["utc", "gmt", Half.am.name, Half.pm.name] {
    time = time.trim().trim_suffix(word).trim()
  }

  time.trim_end_chars(digits).ends_with(":") and not time.ends_with(":")
}
