// How numbers and periods are put into words.
import ./rules/period { Period }

// The first day of 1970 was a Thursday.
const weekdays = ["Thursday", "Friday", "Saturday", "Sunday", "Monday", "Tuesday", "Wednesday"]

pub fn weekday(day: Int) -> Text { weekdays[day.floor_mod(7)] }

pub fn days(length: Period) -> Text {
  if length == period.lunar_month { "29.53" } else { without_zeros("{length}") }
}

pub fn short_name(length: Period) -> Text {
  if length == period.lunar_month {
    "Moon"
  } else if length == period.week {
    "Week"
  } else {
    days(length)
  }
}

fn without_zeros(decimal: Str) -> Text {
  var text: Text = decimal
  while text.has('.') and (text.ends_with("0") or text.ends_with(".")) {
    text.truncate(text.size - 1)
  }

  text
}

expect days(7) == "7" and days(30) == "30" and days(9.05) == "9.05"
