// How dates, numbers and periods are put into words.
import time
import ./rules/allowances { Allowance, Refusal, most_changes }
import ./rules/coil { Winding }
import ./rules/diary { Day, Diary, Figure }
import ./rules/finding { Finding, Source, Standing }
import ./rules/period { Period }
import ./rules/rivals { rival_count }
import ./rules/score { Score }
import ./rules/wedges { wedge_count }

// The first day of 1970 was a Thursday.
const weekdays = ["Thursday", "Friday", "Saturday", "Sunday", "Monday", "Tuesday", "Wednesday"]

// These are the wedges of a coil that's wound to the lunar month.
const lunar_wedges = [
  "around the full moon", "a few nights after the full moon", "around the last quarter",
  "just before the new moon", "just after the new moon", "around the first quarter",
  "a few nights before the full moon",
]

// A longer list wouldn't fit in a toast.
const most_named = 5

pub fn weekday(day: Int) -> Text { weekdays[day.floor_mod(7)] }

pub fn date(day: Day) -> Text {
  on = time.Date.from_day_number(day)
  "{on.day} {time.month_names[on.month - 1].first_bytes(3)} {on.year}"
}

pub fn nights(count: Int) -> Text { count.with_noun("night", "nights") }

pub fn extent(of: Diary, aside_count: Int = 0) -> Text {
  missing = if of.missing_count() == 0 { "none" } else { of.missing_count().with_commas() }
  dates = "from {date(of.first_day())} to {date(of.last_day())}"
  if aside_count == 0 {
    return "{nights(of.nights.size)} {dates}, with {missing} missing."
  }

  "{nights(of.nights.size - aside_count)} in play {dates}, with {missing} missing and "
    + "{aside_count.with_commas()} set aside."
}

pub fn allowance(made: Allowance) -> Text {
  match made {
    :aside(first, last) if first == last => "{date(first)} set aside"
    :aside(first, last) => "{date(first)} to {date(last)} set aside"
    :change(on) => "Change on {date(on)}"
    :week => "Week allowed for"
  }
}

pub fn dropped(lost: [Allowance]) -> Text {
  if lost.is_empty() { return "" }
  var names = lost.first_items(most_named).map(it => "“{allowance(it)}”")
  if lost.size > most_named { names.push("and {lost.size - most_named} more") }
  "{lost.size.with_noun("allowance was", "allowances were")} dropped: {names.join(", ")}."
}

pub fn refusal(reason: Refusal, recorded: Diary) -> Text {
  match reason {
    :backward => "That run ends before it begins."
    :nothing_recorded => "That run holds no recorded night."
    :nothing_left => "That would leave no night in play."
    :too_many => "You can mark {most_changes} changes at most. Take one back first."
    :repeated => "A change is already marked on that date."
    :too_early =>
      "A change has to come after the first recorded night, {date(recorded.first_day())}."
    :too_late => "A change can't come after the last recorded night, {date(recorded.last_day())}."
  }
}

// This follows a count of nights or turns, which would otherwise seem too low.
pub fn breaks_aside(of: Diary) -> Text {
  if of.breaks().is_empty() { "" } else { ", breaks aside" }
}

pub fn figure(recorded: Figure) -> Text { without_zeros("{recorded}") }

// It has three digits, or more if they're needed to tell it from one that's `gap` away.
pub fn average(value: F64, gap: F64) -> Text {
  if value.abs() >= 1e6 { return "{average(value / 1e6, gap / 1e6)}M" }
  if value.abs() >= 1e4 { return "{average(value / 1e3, gap / 1e3)}k" }
  usual = [1.0, 10.0, 100.0].count(limit => value.abs() < limit)
  needed = if gap == 0.0 { 0 } else { (2.0 / gap.abs()).log10().ceil().to_int_clamped(0, 15) }
  value.to_fixed(max(usual, needed))
}

pub fn days(length: Period) -> Text {
  if length == period.lunar_month { "29.53" } else { without_zeros("{length}") }
}

pub fn short_name(length: Period) -> Text {
  if length == period.lunar_month {
    "Moon"
  } else if length == period.week {
    "Week"
  } else {
    days(length)
  }
}

pub fn name(length: Period) -> Text {
  if period.is_named(length) {
    "the {short_name(length).lower_ascii()}"
  } else {
    "a cycle of {days(length)} days"
  }
}

pub fn source(of: Source) -> Text {
  match of {
    :rhythm(length) => name(length)
    :trend => "a slow trend"
  }
}

pub fn percent(scored: Score) -> Text { "{(F64(scored.units) / 100.0).to_fixed(1)}%" }

pub fn beaten(found: Finding) -> Text { "{found.rivals_beaten()} of {rival_count}" }

pub fn standing(of: Standing) -> Text {
  match of {
    :suggested => "Suggested"
    :like_chance => "Could be chance"
    :allowed_for => "Allowed for"
    :too_few_cycles => "Under 3 cycles"
    :echo(:rhythm(length)) if not period.is_named(length) => "Echo of {days(length)} days"
    :echo(cause) => "Echo of {source(cause)}"
  }
}

pub fn when(winding: Winding, wedge: Int) -> Text {
  if winding.period == period.lunar_month { return lunar_wedges[wedge] }
  if winding.period == period.week { return "on {weekday(winding.pivot + wedge)} nights" }
  offset = (period.days(winding.period) * F64(wedge) / F64(wedge_count)).round().to_int_clamped()
  "every {days(winding.period)} days from about {date(winding.pivot + offset)}"
}

fn without_zeros(decimal: Str) -> Text {
  var text: Text = decimal
  while text.has('.') and (text.ends_with("0") or text.ends_with(".")) {
    text.truncate(text.size - 1)
  }

  text
}

expect days(7) == "7" and days(30) == "30" and days(9.05) == "9.05"

expect [0.5, 7.0, 42.26, 480.4, 12_345.0].map(it => average(it, 0.0))
  == ["0.500", "7.00", "42.3", "480", "12.3k"]
