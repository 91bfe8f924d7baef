// Reads one night's figure, which may be a number or a length of time.
import /site/src/rules/diary { Figure }
import ./spelling { signs }

pub type Cell = blank | number(Amount) | hours(Amount) | minutes(Amount) | unreadable

// The comma in 7,5 is a decimal mark, but the one in 7,125 is unclear. Its value is then 7125.
pub data Amount { value: F64, comma: Comma? = none }
pub type Comma = decimal | unclear

pub type Unit = hours | minutes

// How a column's figures are written, which settles what one of them can't by itself. A length of
// time is given in `unit`, so that it can be compared with a plain number.
pub data Notation { unit: Unit, has_decimal_commas: Bool = false }

const blanks = ["", "-", "--", "–", "—", "?", "na", "n/a", "#n/a", "nan", "null", "missing"]

pub fn Cell.new(written: Str) -> Cell {
  text = written.trim().lower_ascii()
  if blanks.has(text) { return :blank }
  if not text.bytes.any(c => c.is_digit()) { return :unreadable }
  if read_number(text.strip_suffix("%") else text) is some(number) { return :number(number) }
  read_time(text) else :unreadable
}

pub fn Cell.is_figure(self) -> Bool { self is not (:blank | :unreadable) }

fn Cell.amount(self) -> Amount? {
  match self {
    :blank | :unreadable => none
    :number(amount) | :hours(amount) | :minutes(amount) => amount
  }
}

pub fn Notation.of(column: [Cell], chosen_unit: Unit?) -> Notation {
  has_decimal_commas = column.any(cell => cell.amount()?.comma == :decimal)
  chosen = if has_unclear_unit(column) { chosen_unit } else { none }
  Notation { unit: chosen else likelier_unit(column, has_decimal_commas), has_decimal_commas }
}

// People seldom count minutes in fractions, and a night can't have over 24 hours.
fn likelier_unit(column: [Cell], has_decimal_commas: Bool) -> Unit {
  plain =
    column.filter_map(cell => if cell is :number(it) { it.read(has_decimal_commas) } else { none })
  if 2 * plain.count(number => number > 24.0) > plain.size { return :minutes }
  has_fractions = plain.any(number => number != number.round())
  if has_fractions or column.any(cell => cell is :hours(_)) { :hours } else { :minutes }
}

// Says whether there are plain numbers beside lengths of time.
pub fn has_unclear_unit(column: [Cell]) -> Bool {
  column.any(cell => cell is :number(_)) and column.any(cell => cell is :hours(_) | :minutes(_))
}

fn Amount.read(self, has_decimal_commas: Bool) -> F64 {
  if @comma == :unclear and has_decimal_commas { @value / 1000.0 } else { @value }
}

pub fn Cell.figure(self, notation: Notation) -> Figure? {
  claim if self is :blank | :unreadable { result is none }
  claim if result is some(figure) { -1_000_000_000 <= figure <= 1_000_000_000 }

  written = (try @amount()).read(notation.has_decimal_commas)
  value = match (self, notation.unit) {
    (:minutes(_), :hours) => written / 60.0
    (:hours(_), :minutes) => written * 60.0
    else => written
  }

  Figure.units(try (value * 1000.0).round().to_int(-1_000_000_000_000, 1_000_000_000_000))
}

// A comma is a decimal mark, unless it can set off thousands as in 12,345.
fn read_number(written: Str) -> Amount? {
  text = written.trim()
  if not text.has(',') { return Amount { value: try text.to_float() } }

  (whole, decimals) = text.trim_suffix(",").cut('.')
  if (decimals else "").has(',') { return none }
  groups = whole.trim_start_chars(signs).split(',').list()
  may_be_thousands = groups[0].size <= 3
    and groups[0].get(0) is some('1'..='9')
    and groups[1..].all(group => group.size == 3)
  if groups.size > 1 and not may_be_thousands {
    return Amount { value: try text.replace(",", ".").to_float(), comma: :decimal }
  }

  is_unclear = groups.size == 2 and decimals is none
  Amount {
    value: try text.replace(",", "").to_float(),
    comma: if is_unclear { :unclear } else { none },
  }
}

// Reads 7:30, 7:30:15, 7h 30m, 7.5 hours or 45 min.
fn read_time(text: Str) -> Cell? {
  var short: Text = text
  for unit in ["hours", "hour", "hrs", "hr"] { short = short.replace(unit, "h") }
  for unit in ["minutes", "minute", "mins", "min"] { short = short.replace(unit, "m") }
  match (short.strip_suffix("m") else short).replace("h", ":").split(':').list() {
    [minutes] => :minutes(try read_number(minutes))
    [hours, ""] => :hours(try read_number(hours))
    [hours, minutes] => read_clock(hours, minutes, "0")
    // "7h 6h 30m" is two figures.
    [hours, minutes, seconds] if not text.has('h') => read_clock(hours, minutes, seconds)
    else => none
  }
}

fn read_clock(hours: Str, minutes: Str, seconds: Str) -> Cell? {
  whole = F64(try hours.trim().parse_digits(10))
  :hours(Amount {
    value: whole + (try read_sixtieths(minutes)) + (try read_sixtieths(seconds)) / 60.0,
  })
}

fn read_sixtieths(text: Str) -> F64? {
  count = try text.trim().parse_digits(10)
  if count < 60 { F64(count) / 60.0 } else { none }
}
