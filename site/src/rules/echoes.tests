import random
import ./diary { Figure, Night }
import ./helpers { day_of }
import ./moon
import ./scan { Scan }

// A drawn diary has 7 hours a night, noise of 0.8 hours, and 8% of its nights missing.
fn drawn(seed: Int, change_on: fn(Int) -> F64, span: Int = 365) -> Diary {
  var rng = random.new(seed), nights = List<Night>()
  first = day_of("2025-01-01") + rng.below(365)
  for day in first..first + span {
    hours = 7.0 + 0.8 * rng.normal() + change_on(day)
    if rng.chance(0.08) { continue }
    nights.push(Night { day, figure: Figure.units((1000.0 * hours).round().to_int_clamped()) })
  }

  var made = Diary(nights[0])
  for night in nights { _ = made.record(night) }
  made
}

fn lost(is_bad: Bool) -> F64 {
  if is_bad { -4.0 } else { 0.0 }
}

fn is_full(day: Int) -> Bool { moon.nearest_full_night(day) == day }

// The first day of 1970 was a Thursday.
fn weekend(day: Int) -> F64 {
  if day % 7 is 1 | 2 { 2.0 } else { 0.0 }
}

// Gives the periods that are suggested for each of 20 drawn years.
fn trial(change_on: fn(Int) -> F64) -> List<List<Period>> {
  List.filled_by(20, seed => Scan(drawn(seed, change_on)).suggestions().map(it => it.period))
}

fn is_about(found: Period, days: F64) -> Bool { period.days(found).is_near(days, 0.3) }

test "one bad night at each full moon is put down to the moon alone" {
  set_time_limit(2m)
  expect trial(day => lost(is_full(day))).count(named => named == [period.lunar_month]) >= 18
}

test "one bad night in 14, or in 21, is put down to that cycle alone" {
  set_time_limit(2m)
  days = each(14, 21)
  expect trial(day => lost(day % days == 0)).count(it => it is [only] and is_about(only, F64(days)))
    >= 17
}

test "bad Thursdays are put down to the week alone" {
  set_time_limit(2m)
  expect trial(day => lost(day % 7 == 0)).count(named => named == [period.week]) >= 17
}

test "bad nights at both the new and the full moon are a cycle of 14.8 days, and not the moon" {
  set_time_limit(2m)
  verdicts = trial(day => lost(is_full(day) or moon.nearest_new_night(day) == day))
  expect verdicts.count(
    named => named.any(it => is_about(it, 14.8)) and not named.has(period.lunar_month)
  ) >= 17
}

test "long weekends are still named beside bad full moons" {
  set_time_limit(2m)
  expect trial(day => lost(is_full(day)) + weekend(day)).count(named => named.has(period.week))
    >= 17
}
