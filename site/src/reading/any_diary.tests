// Writes generated diaries in the ways that people do, and expects to read back what was meant.
import ./paste { Paste }
import ./pasting { figures }
import ./reading { Reading }

type Hours = Int where 0 <= it <= 14
type Minutes = Int where 0 <= it < 60

table Units | hour: Str | minute: Str {
  clock     | ":"       | ""
  tight     | "h"       | ""
  short     | "h "      | "m"
  hour_only | "h "      | ""
  spaced    | " h "     | " min"
  full      | " Hours " | " minutes"
}

type Amount = tenths(i8) | hours(Hours) | minutes(Minutes) | both(Hours, Minutes, Units)

table Remark | words: Str {
  one_word   | "awful"
  counting   | "woke 3 times"
  numbers    | "wine 2 1"
  length     | "awake 1h 20m"
  clock      | "Up at 4:30"
  bracketed  | "(woke 2 times)"
  weekday    | "sat 2 hours in traffic"
  month      | "may be wrong"
  commas     | "woke at 2, 3, 5"
  semicolon  | "hot; 28"
  quoted     | "read \"Emma\", 2 hours"
  dated      | "as before, 2026-02-01, 8"
  russian    | "проснулась 3 раза"
}

table Joint | mark: Str {
  space     | " "
  dash      | " - "
  comma     | ", "
  semicolon | "; "
  stop      | ". "
}

table Style   | pattern: Str {
  iso         | "2026-03-DD"
  day_first   | "D March 2026"
  month_first | "March D, 2026"
  weekday     | "Tue, D Mar 2026"
  in_full     | "Tuesday, March D, 2026"
}

fn Style.on(self, day: Int) -> Text {
  @pattern.replace("DD", day.zero_pad(2)).replace("D", "{day}")
}

// This comes between the date and the figure.
table Lead | mark: Str {
  space    | " "
  colon    | ": "
  hyphen   | " - "
  en_dash  | " – "
  em_dash  | " — "
}

data Entry { style: Style, lead: Lead, amount: Amount?, remark: (Joint, Remark)? }

fn Amount.written(self) -> Text {
  match self {
    :tenths(tenths) => (F64(tenths) / 10.0).to_fixed(1)
    :hours(hours) => "{hours} hrs"
    :minutes(minutes) => "{minutes} min"
    :both(hours, minutes, units) => "{hours}{units.hour}{minutes}{units.minute}"
  }
}

fn Amount.meant(self, is_in_hours: Bool) -> F64 {
  match self {
    :tenths(tenths) => F64(tenths) / 10.0
    :hours(hours) => F64(hours)
    :minutes(minutes) => F64(minutes) / if is_in_hours { 60.0 } else { 1.0 }
    :both(hours, minutes, _) => F64(hours) + F64(minutes) / 60.0
  }
}

fn Entry.written(self, day: Int) -> Text {
  var line = @style.on(day) + @lead.mark
  if @amount is some(amount) { line.add(amount.written()) }
  if @remark is some((joint, remark)) { line.add("{joint.mark}{remark.words}") }
  line
}

// Words in the place of a figure are reported, whether or not a dash comes first.
fn Entry.is_left_out(self) -> Bool { @amount is none and @remark is not none }

fn meant(entries: [Entry], first_line: Int = 1) -> Text {
  is_in_hours = entries.any(entry => entry.amount is some(:hours(_) | :both(_, _, _)))
    or entries.any(entry => entry.amount is some(:tenths(tenths)) and tenths % 10 != 0)
  var said = entries.map(
    entry => entry.amount?.meant(is_in_hours).to_fixed(3).without_trailing_zeros() else "_"
  )
  for i, entry in entries {
    if entry.is_left_out() { said.push("(not line {first_line + i})") }
  }

  said.join(" ")
}

type Month = List<Entry> where it.size < 31

// These are about figures and remarks.

test "each night gets its whole figure, and no remark changes or supplies one" (
  earlier: Month,
  last: Entry,
  amount: Amount,
) {
  entries = earlier + [Entry { ..last, amount }]
  lines = List.filled_by(entries.size, i => entries[i].written(i + 1))
  expect figures(lines.join("\n")) == meant(entries)
}

test "a remark changes no figure in a table either" (earlier: Month, last: Entry, amount: Amount) {
  separator = each(",", ", ", ";", "\t")

  entries = earlier + [Entry { ..last, amount }]
  var text = "Date{separator}Sleep\n"
  for i, entry in entries {
    remark = entry.remark.map(((joint, remark)) => "{joint.mark}{remark.words}") else ""
    text.add("{i + 1} March 2026{separator}{entry.amount?.written() else "-"}{remark}\n")
  }

  // A remark that follows the table's separator is in the next column, so its dash stands alone.
  in_cells = entries.map(
    entry => if entry.remark is some((joint, _)) and joint.mark[0] == separator[0] {
      Entry { ..entry, remark: none }
    } else {
      entry
    }
  )
  expect figures(text) == meant(in_cells, first_line: 2)
}

table Clutter | mark: Str {
  nothing     | " "
  dash        | " - "
  run_in      | "—"
  equals      | " = "
  bedtime     | " 23:00-06:30 "
  weekday     | " Sun "
  label       | " slept "
  hedge       | " slept about "
}

type Cluttered = List<(Clutter, Hours, Minutes, Units)> where it.size <= 31

test "whatever comes before a figure, its night gets it or its line is listed" (nights: Cluttered) {
  var text = "", expected = List<Text>()
  for i, (clutter, hours, minutes, units) in nights {
    amount = Amount.both(hours, minutes, units)
    text.add("{i + 1} March 2026{clutter.mark}{amount.written()}\n")
    expected.push(amount.meant(true).to_fixed(3).without_trailing_zeros())
  }

  said = figures(text)
  if said == "no diary" { return }
  for i, figure in expected {
    expect said.words().list().get(i) == figure[..] or said.contains("(not line {i + 1})")
  }
}

table Smudge  | text: Str {
  range       | "6-7"
  clock_range | "6:30-7:00"
  ish         | "7ish"
  clock_ish   | "7:30ish"
  out_of_ten  | "7/10"
  roughly     | "~7"
  queried     | "7?"
  too_long    | "7h 75m"
  in_words    | "7 and a half"
  with_unit   | "6-7 hours"
}

table Aside | text: Str {
  wakings   | "2 wakings"
  beer      | "1 beer"
  awake     | "3 awake"
  nap       | "1.5 h nap"
}

type Scrawl = legible(Hours) | smudged(Smudge)
type Scrawled = List<(Scrawl, Aside?)> where 1 <= it.size <= 31

test "however many figures can't be read, each is listed, and no remark's number is tested" (
  nights: Scrawled,
) {
  (lead, joint) = (each(" ", ": ", " - ", ", "), each(" ", ", ", " - ", "; "))
  var text = "", kept = List<Int>(), listed = List<Int>()
  for i, (sleep, aside) in nights {
    text.add("2026-03-{(i + 1).zero_pad(2)}{lead}")
    match sleep {
      :legible(hours) => {
        text.add("{hours}")
        kept.push(1000 * hours)
      }
      :smudged(smudge) => {
        text.add(smudge.text)
        listed.push(i + 1)
      }
    }

    text.add("{aside.map(it => "{joint}{it.text}") else ""}\n")
  }

  found = Reading(Paste { text })
  expect (found.diary()?.figures() else []).map(it => it.units) == kept
  expect found.left_out.map(it => it.line) == listed
}

type Indent = Int where 1 <= it <= 3
type Ragged = List<(Indent, Hours, Remark?)> where 1 <= it.size <= 31

test "however many separators come before a figure, it's kept or listed" (nights: Ragged) {
  separator = each(",", ";", "\t")
  var text = ""
  for i, (indent, hours, remark) in nights {
    text.add("{i + 1} March 2026{separator.repeat(indent)}{hours} {remark?.words else ""}\n")
  }

  said = figures(text)
  if said == "no diary" { return }
  for i, (_, hours, _) in nights {
    expect said.words().list().get(i) == "{hours}"[..] or said.contains("(not line {i + 1})")
  }
}

// These are all of Unicode's ways to end a line.
test "it makes no difference how the lines end" (entries: Month) {
  ending = each("\r\n", "\r", "\u{b}", "\u{c}", "\u{85}", "\u{2028}", "\u{2029}")
  lines = List.filled_by(entries.size, i => entries[i].written(i + 1))
  expect figures(lines.join(ending)) == figures(lines.join("\n"))
}

// These are about commas and units.

type Thousandths = Int where -2_000_000 <= it <= 2_000_000
type Column = List<Thousandths> where it.size < 31

fn decimal(amount: Int) -> Text { (F64(amount) / 1000.0).to_fixed(3).without_trailing_zeros() }

fn dated(cells: [Text], separator: Str) -> Text {
  List.filled_by(cells.size, i => "{i + 1} March 2026{separator}{cells[i]}").join("\n")
}

test "a diary with decimal commas has the figures that it would have with points" (
  amounts: Column,
) {
  with_points = (amounts + [7500]).map(decimal)
  with_commas = with_points.map(cell => cell.replace(".", ","))
  expect figures(dated(with_commas, each(";", "\t", " ", ", "))) == with_points.join(" ")
}

test "commas between thousands change no figure" (amounts: Column) {
  whole = amounts + [0]
  expect figures(dated(whole.map(it => it.with_commas()), each(";", "\t", " ")))
    == whole.map(it => "{it}").join(" ")
}

type Awake = Int where 25 <= it <= 600
type Sleep = Int where 0 <= it <= 24 * 4
type Lengths = List<(Awake, Sleep, Units?)> where it.size < 31

fn length(minutes: Int, units: Units) -> Text {
  if minutes < 60 {
    "{minutes} min"
  } else {
    "{minutes / 60}{units.hour}{minutes % 60}{units.minute}"
  }
}

test "a night has the same figure whether or not its unit is written" (nights: Lengths) {
  var awake: List<Text> = ["35"], slept: List<Text> = ["7.5"]
  for (minutes, quarters, units) in nights {
    awake.push(units.map(it => length(minutes, it)) else "{minutes}")
    slept.push(units.map(it => length(15 * quarters, it)) else decimal(250 * quarters))
  }

  expect figures(dated(awake, " ")) == (["35"] + nights.map(night => "{night.0}")).join(" ")
  expect figures(dated(slept, " "))
    == (["7.5"] + nights.map(night => decimal(250 * night.1))).join(" ")
}

// These are about quotes.

table Note | text: Str {
  empty    | ""
  ditto    | "\""
  unclosed | "\"late"
  inches   | "snow 6\""
  quoted   | "\"hot, 28\""
}

type Noted = List<(Hours, Note)> where 1 <= it.size <= 31

test "whatever quotes its notes have, a night gets its figure or its line is listed" (
  nights: Noted,
) {
  separator = each(",", ";", "\t")
  lines = List.filled_by(
    nights.size,
    i => "{i + 1} March 2026{separator}{nights[i].0}{separator}{nights[i].1.text}",
  )
  said = figures(lines.join("\n"))
  for i, (hours, _) in nights {
    expect said.words().list().get(i) == "{hours}"[..] or said.contains("(not line {i + 1})")
  }
}

type Quoted = List<(Thousandths, Remark)> where 1 <= it.size <= 31

fn in_quotes(cell: Str) -> Text { "\"{cell.replace("\"", "\"\"")}\"" }

test "a note's quotes change no figure in a table whose cells are quoted" (
  nights: Quoted,
  note: Note,
  noted_night: u8,
) {
  separator = each(",", ";", "\t")
  var text = ["Date", "Remark", "Steps", "Note\n"].join(separator)
  for i, (amount, remark) in nights {
    cells = ["March {i + 1}, 2026", remark.words, amount.with_commas()].map(in_quotes)
    text.add("{cells.join(separator)}{separator}")
    text.add(if i == Int(noted_night) % nights.size { "{note.text}\n" } else { "\n" })
  }

  expect figures(text) == nights.map(((amount, _)) => "{amount}").join(" ")
}

type Quoting = List<(Thousandths, Remark, Bool, Bool)> where 1 <= it.size <= 31

test "it makes no difference which of a table's cells are quoted" (
  nights: Quoting,
  has_header: Bool,
  has_remarks: Bool,
) {
  separator = each(",", ", ", ";", "\t")
  var rows = List<List<Text>>()
  if has_header {
    rows.push(if has_remarks { ["Date", "Note", "Steps"] } else { ["Date", "Steps"] })
  }

  for i, (amount, remark, quotes_date, quotes_figure) in nights {
    (date, figure) = ("{i + 1} March 2026", amount.with_commas())
    var cells: List<Text> = [if quotes_date { in_quotes(date) } else { date }]
    if has_remarks { cells.push(in_quotes(remark.words)) }
    cells.push(if quotes_figure or figure.has(',') { in_quotes(figure) } else { figure })
    rows.push(cells)
  }

  expect figures(rows.map(cells => cells.join(separator)).join("\n"))
    == nights.map(night => "{night.0}").join(" ")
}

// These are about times of day, zones and bedtimes.

type ClockHour = Int where 1 <= it <= 12

test "a time of day or a second length of time never adds to a figure, or becomes it" (
  amount: Amount,
  hour: ClockHour,
  minutes: Minutes?,
  remark: Remark?,
) {
  clock = "{hour}{minutes.map(it => ":{it.zero_pad(2)}") else ""} {each("am", "PM", "p.m.")}"
  (figure, words) = (amount.written(), remark?.words else "")
  alone = figures("2026-03-01 {figure}")

  // The 2 in "7h 2" is a figure of its own if a number follows.
  followed: Text = if amount is :both(hours, 0..=9, :hour_only) { "{hours}" } else { alone }
  for after in [clock, "{hour} h", "{hour} hour", "{hour} hrs"] {
    expect figures("2026-03-01 {figure} {after} {words}") == followed
  }

  expect figures("2026-03-01 {figure} / 2026-03-02 {clock} {words}") == "{alone} (not line 2)"
}

table Zone | mark: Str {
  local    | ""
  colon    | " -05:00"
  west     | " -0500"
  east     | " +1000"
  joined   | "+0100"
  named    | " +0000 UTC"
  from_gmt | " GMT -0500"
}

// A row may lack its time, its figure or both. Its time is in minutes, and is never so early that
// the night is moved.
type Stamped = List<(Late?, Hours?)> where it.size < 28
type Late = Int where 6 * 60 <= it < 24 * 60

test "a table's time of day is never a figure, whichever rows have a time or a figure" (
  earlier: Stamped,
  last_time: Late,
  zone: Zone,
  has_seconds: Bool,
  has_remarks: Bool,
) {
  separator = each(",", ", ", ";", "\t")
  nights = earlier + [(some(last_time), some(7))]
  var text = "Date{separator}Hours\n", listed = List<Text>()
  for i, (time, hours) in nights {
    text.add("2026-03-{(i + 1).zero_pad(2)}")
    if time is some(minutes) {
      text.add(" {(minutes / 60).zero_pad(2)}:{(minutes % 60).zero_pad(2)}")
      text.add("{if has_seconds { ":00" } else { "" }}{zone.mark}")
      if hours is none { listed.push("(not line {i + 2})") }
    }

    if hours is some(figure) {
      text.add("{separator}{figure}{if has_remarks { " hot" } else { "" }}")
    }

    text.add("\n")
  }

  expect figures(text)
    == (nights.map(night => night.1.map(it => "{it}") else "_") + listed).join(" ")
}

// This is in minutes from the midnight that begins a night's date, so from 18:00 to 05:59.
type Bedtime = Int where 18 * 60 <= it < 30 * 60
type Evening = Int where 18 * 60 <= it < 24 * 60
type Bedtimes = List<(Bedtime, Hours)> where it.size < 28

table Stamp | pattern: Str {
  plain     | "2026-03-DD HH:MM,#"
  iso       | "2026-03-DDTHH:MM:00-05:00;#"
  typed_iso | "2026-03-DDTHH:MM # woke at 3:00"
  american  | "March DD, 2026 hh:MM AP,#"
  hour_only | "2026-03-DD hh AP,#"
  hour_run  | "2026-03-DD hha.p.,#"
  tight     | "DD March 2026 hh:MM:00ap\t#"
  narrow    | "\"Mar DD, 2026, hh:MM\u{202f}AP\",#"
  typed     | "2026-03-DD hh:MM a.p. #"
  range     | "2026-03-DD HH:MM-07:00 #"
  with_end  | "2026-03-DD HH:MM,2026-04-01 05:00,#"
}

fn stamped(pattern: Str, day: Int, minutes: Int, hours: Hours) -> Text {
  hour = minutes / 60 % 24
  (half, clock_hour) = (if hour < 12 { "a" } else { "p" }, (hour + 11) % 12 + 1)
  pattern
    .replace("DD", (day + minutes / (24 * 60)).zero_pad(2))
    .replace("HH", hour.zero_pad(2))
    .replace("hh", "{clock_hour}")
    .replace("MM", (minutes % 60).zero_pad(2))
    .replace("AP", "{half.upper_ascii()}M")
    .replace("ap", "{half}m")
    .replace("a.p.", "{half}.m.")
    .replace("#", "{hours}")
}

test "each night goes by its evening, however late its bedtime" (
  earlier: Bedtimes,
  evening: Evening,
  stamp: Stamp,
) {
  nights = earlier + [(evening, 7)]
  lines = List.filled_by(nights.size, i => stamped(stamp.pattern, i + 1, nights[i].0, nights[i].1))
  expect figures(lines.join("\n")) == nights.map(night => "{night.1}").join(" ")
}

type Daytime = Int where 0 <= it < 18 * 60
type Wakings = List<(Daytime, Hours)> where 1 <= it.size < 28

test "no night is moved unless some date comes with an evening's time" (
  nights: Wakings,
  stamp: Stamp,
) {
  lines = List.filled_by(nights.size, i => stamped(stamp.pattern, i + 1, nights[i].0, nights[i].1))
  expect figures(lines.join("\n")) == nights.map(night => "{night.1}").join(" ")
}

test "a time in another column or in a remark moves no night" (nights: Wakings) {
  pattern = each("2026-03-DD,#,HH:MM", "2026-03-DD, hh:MM AP, #", "2026-03-DD # bed at HH:MM")
  lines = List.filled_by(nights.size, i => stamped(pattern, i + 1, nights[i].0, nights[i].1))
  last = stamped(pattern.replace("DD", each("DD", "DDT23:00")), nights.size + 1, 23 * 60, 7)
  expect figures((lines + [last]).join("\n"))
    == (nights.map(night => "{night.1}") + ["7"]).join(" ")
}

test "it makes no difference whether a zone has a colon" (nights: Bedtimes, evening: Evening) {
  pattern = each(
    "2026-03-DD HH:MM ZONE,#",
    "2026-03-DDTHH:MM:00 ZONE,#",
    "2026-03-DD hh:MM AP ZONE,#",
    "2026-03-DD HH:MM ZONE #",
    "2026-03-DDTHH:MM ZONE # hot",
  ).replace("ZONE", each("-0500", "+0100", "-05:00"))
  all = nights + [(evening, 7)]
  lines = List.filled_by(all.size, i => stamped(pattern, i + 1, all[i].0, all[i].1))
  expect figures(lines.join("\n")) == all.map(night => "{night.1}").join(" ")
}

// These are about second nights.

type Pairs = List<(Amount, Amount?)> where 1 <= it.size <= 15

// Gives what `figures` should say if each line's first night is kept, and the rest is named.
fn first_nights(pairs: [(Amount, Amount?)], step: Int) -> Text {
  var entries = List<Entry>(), named = List<Text>()
  for i, (first, second) in pairs {
    if i > 0 and step == 2 {
      entries.push(Entry { style: :iso, lead: :space, amount: none, remark: none })
    }

    entries.push(Entry { style: :iso, lead: :space, amount: first, remark: none })
    if second is not none { named.push("(rest of line {i + 1})") }
  }

  ([meant(entries)] + named).join(" ")
}

test "where two lines have run together, the first night is kept whole and the line is named" (
  pairs: Pairs,
  style: Style,
  has_remarks: Bool,
) {
  lead = each(" ", ": ", " - ", ",", ", ", ";", "\t")
  var text = ""
  for i, (first, second) in pairs {
    text.add(
      "{style.on(2 * i + 1)}{lead}{first.written()}{if has_remarks { " awful" } else { "" }}"
    )
    if second is some(amount) { text.add(" {style.on(2 * i + 2)}{lead}{amount.written()}") }
    text.add("\n")
  }

  expect figures(text) == first_nights(pairs, 2)
}

test "where two months stand side by side, no column gives a night the other month's figure" (
  pairs: Pairs,
  style: Style,
) {
  separator = each(",", ", ", ";", "\t", " ")
  var text = ""
  for i, (first, second) in pairs {
    april = style.on(i + 1).replace("-03-", "-04-").replace("March", "April").replace("Mar", "Apr")
    text.add(
      [style.on(i + 1), first.written(), april, second?.written() else ""].join(separator) + "\n"
    )
  }

  expect figures(text, column: each(1, 3)) == first_nights(pairs, 1)
}

test "a start and an end date before the figure are one night" (pairs: Pairs, style: Style) {
  (joint, lead) =
    each((",", ","), (", ", ", "), ("\t", "\t"), (" ", " "), (" - ", " "), (" to ", ": "))
  lines = List.filled_by(
    pairs.size,
    i => "{style.on(i + 1)}{joint}{style.on(i + 2)}{lead}{pairs[i].0.written()}",
  )
  expect figures(lines.join("\n")) == first_nights(pairs.map(pair => (pair.0, none)), 1)
}
