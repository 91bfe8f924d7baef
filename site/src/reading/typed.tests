import /site/src/rules/helpers { day_of }
import ./reading { Paste, Reading }

// Gives each night's figure from 1 March 2026 on, with _ for a missing one, and then the lines that
// were left out. A slash in `lines` stands for a new line.
pub fn figures(lines: Str, column: Int? = none) -> Text {
  found = Reading(Paste { text: lines.replace(" / ", "\n"), column })
  diary = found.diary() else return "no diary"
  var said = List<Text>()
  for day in day_of("2026-03-01")..=diary.last_day() {
    said.push(diary.figure_on(day).map(it => "{it}".without_trailing_zeros()) else "_")
  }

  (said + found.left_out.map(it => "(not line {it.line})")).join(" ")
}

test "a length of time is read whole, whatever stands round it" {
  expect figures(
    "2026-03-01 7h 45m woke twice / 2026-03-02 45 min awful / 2026-03-03 6 hours 30 minutes, full moon"
  ) == "7.75 0.75 6.5"
  expect figures("1 March 2026 - 7h 45m / 2 March 2026 - 6h 30m") == "7.75 6.5"
  expect figures("2026-03-01 7h 45m 2 / 2026-03-02 6h 30 1") == "7.75 6.5"
  expect figures("2026-03-01 7h 6h 30m / 2026-03-02 8h 7:15") == "7 8"
}

test "a number in a remark isn't the night's figure" {
  expect figures("2026-03-01 7h / 2026-03-02 - woke 3 times / 2026-03-03 6h woke 2 times")
    == "7 _ 6"
  expect figures("2026-03-01 7 / 2026-03-02 woke 3 times / 2026-03-03 woke 2 times")
    == "7 (not line 2) (not line 3)"
}

test "a figure that may go on, in a way that can't be read, is left out" {
  written = each(
    "7h 75m",
    "7h 45mn",
    "7h 45m?",
    "7h 45?",
    "7h 45m 30s",
    "7 hours, 45 minutes",
    "7h and 45m",
    "7 1/2 hours",
    "7 ½",
    "7 and a half hours",
    "7 hours and a quarter",
  )
  expect figures("2026-03-01 6 / 2026-03-02 {written}") == "6 (not line 2)"
}
