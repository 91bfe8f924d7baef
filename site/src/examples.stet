// Made-up diaries, so that there's something to wind before anyone has pasted their own.
import random
import time
import ./rules/diary { Day, Diary, Figure, Night }
import ./rules/moon

pub table Example | title: Str               | span: Int {
  moonstruck      | "The moonstruck sleeper" | 354
  sundays         | "The Sunday worrier"     | 210
  rota            | "The shift worker"       | 240
  streaks         | "The unlucky sleeper"    | 270
  newcomer        | "The seven-week diary"   | 49
  weekends        | "The weekend night owl"  | 200
}

pub const measure = "Minutes awake"

const last_day = time.Date { year: 2026, month: 12, day: 31 }.day_number()

pub fn Example.diary(self) -> Diary {
  var rng = random.new(Int(self) + 1), restlessness = 0.0
  first_day = last_day - @span + 1
  var made = Diary(Night { day: first_day, figure: 40 })
  for day in first_day + 1..=last_day {
    restlessness = 0.3 * restlessness + 12.0 * rng.normal()
    is_away = 120 <= last_day - day < 129
    if is_away or (rng.chance(0.04) and day < last_day) { continue }
    minutes = (38.0 + restlessness + @extra_minutes(day)).round().to_int_clamped(0, 600)
    _ = made.record(Night { day, figure: Figure.units(minutes * 1000) })
  }

  made
}

fn Example.extra_minutes(self, day: Day) -> F64 {
  match self {
    :moonstruck | :newcomer => 42.0 * moon.lit_share(moon.phase(day)).powi(7)
    :sundays => if time.Date.from_day_number(day).weekday() == 7 { 38.0 } else { 0.0 }
    :rota => if day % 9 < 2 { 32.0 } else { 0.0 }
    :streaks => 0.0
    :weekends => {
      is_weekend = time.Date.from_day_number(day).weekday() is 5 | 6
      20.0 * moon.lit_share(moon.phase(day)).powi(7) + if is_weekend { 75.0 } else { 0.0 }
    }
  }
}
