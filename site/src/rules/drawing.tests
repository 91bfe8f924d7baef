// Helpers for trials, which draw diaries that have a known rhythm and see what the scan names. A
// rhythm is always added to a night's usual figure, so a loss of sleep is negative.
import random { Rng }
import ./diary { Diary, Figure, Night }
import ./helpers { day_of, new_year, run_of }
import ./moon
import ./period { Period }
import ./scan { Scan }

// The noise is a standard deviation, and each night keeps `streak` of the last one's. A figure is
// rounded to `step` thousandths.
data Sleeper { usual: F64, noise: F64, streak: F64 = 0.0, share_missing: F64 = 0.0, step: Int = 1 }

fn Sleeper.diary(self, days: [Int], change_on: fn(Int) -> F64, edit rng: Rng) -> Diary {
  var noise = 0.0, nights = List<Night>()
  for day in days {
    noise = @streak * noise + @noise * (1.0 - @streak * @streak).sqrt() * rng.normal()
    if @share_missing > 0.0 and rng.chance(@share_missing) { continue }
    steps = (F64(1000 / @step) * (@usual + change_on(day) + noise)).round().to_int_clamped()
    nights.push(Night { day, figure: Figure.units(steps * @step) })
  }

  var made = Diary(nights[0])
  for night in nights { _ = made.record(night) }
  made
}

// It has 7 hours on each of these days. With a seed, it has noise of 0.5 hours too.
pub fn slept(days: [Int], change_on: fn(Int) -> F64, seed: Int? = none) -> Diary {
  var rng = random.stream(seed else 0, 1)
  Sleeper { usual: 7.0, noise: if seed is none { 0.0 } else { 0.5 } }.diary(
    days,
    change_on,
    edit rng,
  )
}

// It has 7 hours a night from some day in 2025, and 8% of its nights are missing.
pub fn patchy(count: Size, seed: Int, change_on: fn(Int) -> F64, noise: F64 = 0.8) -> Diary {
  var rng = random.new(seed)
  days = run_of(count, first: day_in_2025(edit rng))
  Sleeper { usual: 7.0, noise, share_missing: 0.08 }.diary(days, change_on, edit rng)
}

// This is the first night of a patchy diary, whether or not it's recorded.
pub fn patchy_start(seed: Int) -> Int {
  var rng = random.new(seed)
  day_in_2025(edit rng)
}

fn day_in_2025(edit rng: Rng) -> Int { day_of("2025-01-01") + rng.below(365) }

// It has 100 whole minutes awake each night from day 0, and noise of 10 minutes.
pub fn restless(count: Size, seed: Int, change_on: fn(Int) -> F64, streak: F64 = 0.0) -> Diary {
  var rng = random.new(seed)
  Sleeper { usual: 100.0, noise: 10.0, streak, step: 1000 }.diary(
    run_of(count, first: 0),
    change_on,
    edit rng,
  )
}

// Draws the dates of so many recorded nights, and any breaks of 15 to 60 nights among them.
pub fn drawn_days(seed: Int, count: Size, break_count: Size = 0) -> List<Int> {
  var rng = random.stream(seed, 0), days = List<Int>()
  var day = new_year + rng.below(730)
  breaks = rng.sample(List.filled_by(count - 1, i => i + 1), break_count)
  for i in 0..count {
    if breaks.has(i) { day += 15 + rng.below(46) }
    days.push(day)
    day += 1
  }

  days
}

// Two hours are lost on the first `bad` nights of every `length`, counting from the new year.
pub fn rota(day: Int, bad: Int, length: Int) -> F64 {
  if (day - new_year).floor_mod(length) < bad { -2.0 } else { 0.0 }
}

// Two hours are lost on each full moon, and on `reach` nights either side.
pub fn moonstruck(day: Int, reach: Int = 2) -> F64 {
  if (moon.nearest_full_night(day) - day).abs() <= reach { -2.0 } else { 0.0 }
}

// Two hours are gained on Fridays and Saturdays. The first day of 1970 was a Thursday.
pub fn weekend(day: Int) -> F64 {
  if day % 7 is 1 | 2 { 2.0 } else { 0.0 }
}

// Gives the periods that are suggested, from the shortest up.
pub fn named_in(diary: Diary) -> List<Period> {
  Scan(diary).suggestions().map(it => it.period).sorted()
}

// Gives what's named in each of so many diaries, which are drawn with the seeds from 0 up.
pub fn verdicts(count: Size, drawn: fn(Int) -> Diary) -> List<List<Period>> {
  List.filled_by(count, seed => named_in(drawn(seed)))
}

pub fn is_about(found: Period, days: F64, within: F64 = 0.3) -> Bool {
  period.days(found).is_near(days, within)
}

// Says whether a whole number of days passes the test, be it an echo or not.
pub fn passes_at(scan: Scan, days: Int) -> Bool {
  tried = Period.units(days * period.units_per_day)
  period.has_enough_cycles(scan.diary, tried) and scan.rivals_beaten_at(tried) >= 198
}
