// Helpers for the reader's tests, which paste some text and say what was read.
import time
import /site/src/rules/helpers { day_of }
import ./paste { Paste }
import ./reading { Reading }

// A slash in `lines` stands for a new line. A bare list begins on 1 March 2026.
pub fn pasted(lines: Str, column: Int? = none) -> Reading {
  Reading(Paste { text: lines.replace(" / ", "\n"), column, first_date: time.Date.of(2026, 3, 1) })
}

// Gives each night's figure from 1 March 2026 on, with _ for a missing one, and then the lines that
// were left out or have a second night.
pub fn figures(lines: Str, column: Int? = none) -> Text {
  found = pasted(lines, column: column)
  diary = found.diary() else return "no diary"
  var said = List<Text>()
  for day in day_of("2026-03-01")..=diary.last_day() {
    said.push(diary.figure_on(day).map(it => "{it}".without_trailing_zeros()) else "_")
  }

  listed = found.left_out.map(it => "(not line {it.line})")
  (said + listed + found.second_nights.map(it => "(rest of line {it.line})")).join(" ")
}

pub fn nights(paste: Paste) -> List<Text> {
  found = Reading(paste).diary() else return []
  found.nights.map(night => "{time.Date.from_day_number(night.day)} {night.figure}")
}
