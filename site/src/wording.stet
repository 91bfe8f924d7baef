// How dates, numbers and periods are put into words.
import time
import ./rules/diary { Day, Diary, Figure }
import ./rules/period { Period }

// The first day of 1970 was a Thursday.
const weekdays = ["Thursday", "Friday", "Saturday", "Sunday", "Monday", "Tuesday", "Wednesday"]

pub fn weekday(day: Int) -> Text { weekdays[day.floor_mod(7)] }

pub fn date(day: Day) -> Text {
  on = time.Date.from_day_number(day)
  "{on.day} {time.month_names[on.month - 1].first_bytes(3)} {on.year}"
}

pub fn nights(count: Int) -> Text { count.with_noun("night", "nights") }

pub fn extent(of: Diary) -> Text {
  missing = if of.missing_count() == 0 { "none" } else { of.missing_count().with_commas() }
  "{nights(of.nights.size)} from {date(of.first_day())} to {date(of.last_day())}, with {missing} missing."
}

pub fn figure(recorded: Figure) -> Text { without_zeros("{recorded}") }

pub fn days(length: Period) -> Text {
  if length == period.lunar_month { "29.53" } else { without_zeros("{length}") }
}

pub fn short_name(length: Period) -> Text {
  if length == period.lunar_month {
    "Moon"
  } else if length == period.week {
    "Week"
  } else {
    days(length)
  }
}

fn without_zeros(decimal: Str) -> Text {
  var text: Text = decimal
  while text.has('.') and (text.ends_with("0") or text.ends_with(".")) {
    text.truncate(text.size - 1)
  }

  text
}

expect days(7) == "7" and days(30) == "30" and days(9.05) == "9.05"
