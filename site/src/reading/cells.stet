// Reads one night's figure, which may be a number or a length of time.
import /site/src/rules/diary { Figure }

pub type Cell = blank | number(F64) | hours(F64) | minutes(F64) | unreadable

const blanks = ["", "-", "--", "–", "—", "?", "na", "n/a", "#n/a", "nan", "null", "missing"]

pub fn Cell.new(written: Str) -> Cell {
  text = written.trim().lower_ascii()
  if blanks.has(text) { return :blank }
  if not text.bytes.any(c => c.is_digit()) { return :unreadable }
  if read_number(text.strip_suffix("%") else text) is some(number) { return :number(number) }
  read_time(text) else :unreadable
}

pub fn Cell.is_figure(self) -> Bool { self is not (:blank | :unreadable) }

// In a column that has hours, "45 min" is three quarters of one.
pub fn Cell.figure(self, is_in_hours: Bool) -> Figure? {
  claim if self is :blank | :unreadable { result is none }

  amount = match self {
    :blank | :unreadable => return none
    :minutes(minutes) if is_in_hours => minutes / 60.0
    :number(plain) | :hours(plain) | :minutes(plain) => plain
  }

  Figure.units(try (amount * 1000.0).round().to_int(-1_000_000_000_000, 1_000_000_000_000))
}

// A comma is a decimal mark, unless it sets off thousands as in 12,345.
fn read_number(text: Str) -> F64? {
  (whole, decimals) = text.trim().cut('.')
  if (decimals else "").trim_suffix(",").has(',') { return none }
  groups = whole.split(',').list()
  has_thousands = groups[0] != "0" and groups[1..].all(group => group.size == 3)
  text.trim().replace(",", if has_thousands { "" } else { "." }).to_float()
}

// Reads 7:30, 7:30:15, 7h 30m, 7.5 hours or 45 min.
fn read_time(text: Str) -> Cell? {
  var short: Text = text
  for unit in ["hours", "hour", "hrs", "hr"] { short = short.replace(unit, "h") }
  for unit in ["minutes", "minute", "mins", "min"] { short = short.replace(unit, "m") }
  match (short.strip_suffix("m") else short).replace("h", ":").split(':').list() {
    [minutes] => :minutes(try read_number(minutes))
    [hours, ""] => :hours(try read_number(hours))
    [hours, minutes] => read_clock(hours, minutes, "0")
    // "7h 6h 30m" is two figures.
    [hours, minutes, seconds] if not text.has('h') => read_clock(hours, minutes, seconds)
    else => none
  }
}

fn read_clock(hours: Str, minutes: Str, seconds: Str) -> Cell? {
  whole = F64(try hours.trim().parse_digits(10))
  :hours(whole + (try read_sixtieths(minutes)) + (try read_sixtieths(seconds)) / 60.0)
}

fn read_sixtieths(text: Str) -> F64? {
  count = try text.trim().parse_digits(10)
  if count < 60 { F64(count) / 60.0 } else { none }
}
