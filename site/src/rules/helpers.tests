import time
import ./diary { Day, Diary, Figure, Night }

pub fn day_of(date: Str) -> Day {
  (time.Date.parse(date) else panic("that isn't a date")).day_number()
}

pub fn whole(number: Int) -> Figure { Figure.units(number * 1000) }

// Makes a diary from pairs of a day and a whole figure.
pub fn diary_of(entries: [(Int, Int)]) -> Diary {
  nights = entries.map(((day, number)) => Night { day, figure: whole(number) })
  var made = Diary(nights[0])
  for night in nights { _ = made.record(night) }
  made
}

// Makes a diary that starts on day 0 and has no gaps.
pub fn daily(count: Size, figure_on: fn(Int) -> Int) -> Diary {
  diary_of(List.filled_by(count, day => (day, figure_on(day))))
}

pub const new_year = time.Date { year: 2026, month: 1, day: 1 }.day_number()

pub fn run_of(count: Size, first: Int = new_year) -> List<Int> {
  List.filled_by(count, i => first + i)
}
