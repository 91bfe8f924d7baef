import random
import time
import ./diary { Day, Diary, Figure, Night }
import ./moon
import ./period { Period }
import ./scan { Scan }

pub fn day_of(date: Str) -> Day {
  (time.Date.parse(date) else panic("that isn't a date")).day_number()
}

pub fn whole(number: Int) -> Figure { Figure.units(number * 1000) }

// Makes a diary from pairs of a day and a whole figure.
pub fn diary_of(entries: [(Int, Int)]) -> Diary {
  nights = entries.map(((day, number)) => Night { day, figure: whole(number) })
  var made = Diary(nights[0])
  for night in nights { _ = made.record(night) }
  made
}

// Makes a diary that starts on day 0 and has no gaps.
pub fn daily(count: Size, figure_on: fn(Int) -> Int) -> Diary {
  diary_of(List.filled_by(count, day => (day, figure_on(day))))
}

pub const new_year = time.Date { year: 2026, month: 1, day: 1 }.day_number()

pub fn run_of(count: Size, first: Int = new_year) -> List<Int> {
  List.filled_by(count, i => first + i)
}

// Draws the dates of so many recorded nights, and any breaks of 15 to 60 nights among them.
pub fn drawn_days(seed: Int, count: Size, break_count: Size = 0) -> List<Int> {
  var rng = random.stream(seed, 0), days = List<Int>()
  var day = new_year + rng.below(730)
  breaks = rng.sample(List.filled_by(count - 1, i => i + 1), break_count)
  for i in 0..count {
    if breaks.has(i) { day += 15 + rng.below(46) }
    days.push(day)
    day += 1
  }

  days
}

// Makes a diary of 7 hours a night, less what's lost. With a seed, it has noise of 0.5 hours too.
pub fn slept(days: [Int], lost_on: fn(Int) -> F64, seed: Int? = none) -> Diary {
  var rng = random.stream(seed else 0, 1), figures = List<Figure>()
  for day in days {
    hours = 7.0 - lost_on(day) + if seed is none { 0.0 } else { 0.5 * rng.normal() }
    figures.push(Figure.units((1000.0 * hours).round().to_int_clamped()))
  }

  diary_of(days.map(day => (day, 0))).with_figures(figures)
}

// Two hours are lost on the first `bad` nights of every `length`, counting from the new year.
pub fn rota(day: Int, bad: Int, length: Int) -> F64 {
  if (day - new_year).floor_mod(length) < bad { 2.0 } else { 0.0 }
}

// Two hours are lost on each full moon, and on `reach` nights either side.
pub fn moonstruck(day: Int, reach: Int = 2) -> F64 {
  if (moon.nearest_full_night(day) - day).abs() <= reach { 2.0 } else { 0.0 }
}

// Gives the periods that are suggested, from the shortest up.
pub fn named_in(diary: Diary) -> List<Period> {
  Scan(diary).suggestions().map(it => it.period).sorted()
}

pub fn is_cycle(found: Period, days: F64, within: F64) -> Bool {
  found != period.lunar_month and (period.days(found) - days).abs() <= within + 1e-9
}

// Says whether a whole number of days passes the test, be it an echo or not.
pub fn passes_at(scan: Scan, days: Int) -> Bool {
  tried = Period.units(days * period.units_per_day)
  period.has_enough_cycles(scan.diary, tried) and scan.rivals_beaten_at(tried) >= 198
}
