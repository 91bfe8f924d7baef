import math
import random
import ./diary { Figure, Night }
import ./helpers {
  day_of, drawn_days, is_cycle, moonstruck, named_in, new_year, passes_at, rota, run_of, slept,
}
import ./moon
import ./scan { Scan }

// A drawn diary has 7 hours a night, noise of 0.8 hours, and 8% of its nights missing.
fn drawn(seed: Int, change_on: fn(Int) -> F64, noise: F64 = 0.8) -> Diary {
  var rng = random.new(seed), nights = List<Night>()
  first = day_of("2025-01-01") + rng.below(365)
  for day in first..first + 365 {
    hours = 7.0 + noise * rng.normal() + change_on(day)
    if rng.chance(0.08) { continue }
    nights.push(Night { day, figure: Figure.units((1000.0 * hours).round().to_int_clamped()) })
  }

  var made = Diary(nights[0])
  for night in nights { _ = made.record(night) }
  made
}

fn lost(is_bad: Bool) -> F64 {
  if is_bad { -4.0 } else { 0.0 }
}

fn is_full(day: Int) -> Bool { moon.nearest_full_night(day) == day }

// The first day of 1970 was a Thursday.
fn weekend(day: Int) -> F64 {
  if day % 7 is 1 | 2 { 2.0 } else { 0.0 }
}

// Gives the periods that are suggested for each of 20 drawn years.
fn trial(change_on: fn(Int) -> F64) -> List<List<Period>> {
  List.filled_by(20, seed => Scan(drawn(seed, change_on)).suggestions().map(it => it.period))
}

fn is_about(found: Period, days: F64) -> Bool { period.days(found).is_near(days, 0.3) }

test "one bad night at each full moon is put down to the moon alone" {
  set_time_limit(2m)
  expect trial(day => lost(is_full(day))).count(named => named == [period.lunar_month]) >= 18
}

test "one bad night in 14, or in 21, is put down to that cycle alone" {
  set_time_limit(2m)
  days = each(14, 21)
  expect trial(day => lost(day % days == 0)).count(it => it is [only] and is_about(only, F64(days)))
    >= 17
}

test "bad Thursdays are put down to the week alone" {
  set_time_limit(2m)
  expect trial(day => lost(day % 7 == 0)).count(named => named == [period.week]) >= 17
}

test "bad nights at both the new and the full moon are a cycle of 14.8 days, and not the moon" {
  set_time_limit(2m)
  verdicts = trial(day => lost(is_full(day) or moon.nearest_new_night(day) == day))
  expect verdicts.count(
    named => named.any(it => is_about(it, 14.8)) and not named.has(period.lunar_month)
  ) >= 17
}

test "long weekends are still named beside bad full moons" {
  set_time_limit(2m)
  expect trial(day => lost(is_full(day)) + weekend(day)).count(named => named.has(period.week))
    >= 17
}

type Tenths = Int where 60 <= it <= 360

// With no noise there are no false alarms, so this has to hold every time.
test "a rhythm one night wide is named alone, whatever its length, if its own period passes" (
  length: Tenths,
  offset: Tenths,
  seed: u8,
) {
  set_time_limit(2m)
  scan = Scan(drawn(seed, day => lost((10 * day + offset) % length < 10), noise: 0.0))
  days = F64(length) / 10.0
  to_beat = finding.score_to_beat(scan.sweep.rival_bests)
  if not scan.sweep.samples.any(it => it.score > to_beat and is_about(it.period, days)) { return }

  expect scan.suggestions() is [only] and is_about(only.period, days)
}

test "a week that's really there is named beside a thin rhythm of whole weeks, on any weekday" {
  set_time_limit(2m)
  (days, weekday) = (each(14, 21), each(0..7))
  scan = Scan(drawn(weekday, day => lost(day % days == weekday) + weekend(day), noise: 0.4))
  named = scan.suggestions().map(it => it.period).sorted()
  expect named is [first, second] and first == period.week and is_about(second, F64(days))
}

test "a broad rhythm, or the week with a few freak nights, has no thin spoke named beside it" {
  set_time_limit(2m)
  expect trial(day => 0.6 * (math.tau * F64(day) / 12.0).sin())
      .count(named => named is [only] and is_about(only, 12.0))
    >= 19
  expect trial(day => weekend(day) + if day * day % 163 == 1 { 30.0 } else { 0.0 })
      .count(named => named.all(it => it == period.week))
    >= 19
}

test "one bad night in 30 isn't put down to the moon, or to half of 30" {
  scan = Scan(drawn(each(0..3), day => lost(day % 30 == 0), noise: 0.2))
  expect scan.suggestions() is [only] and is_about(only.period, 30.0)
}

test "a thin spoke is found among the largest figures, even with a night that's at the other limit" {
  diary = helpers.daily(365, day => if day % 14 == 0 and day != 140 {
    1_000_000_000
  } else {
    -1_000_000_000
  })

  expect Scan(diary).suggestions() is [only] and is_about(only.period, 14.0)
}

test "a 15-day rota is named, and the moon is its echo" {
  scan = Scan(slept(run_of(150), day => rota(day - 5, 8, 15)))
  expect scan.suggestions().map(it => it.period) == [15]
  expect scan.moon().standing() == :echo(:rhythm(15))
}

test "five bad nights in 28 aren't put down to the moon, or to the week" {
  expect named_in(slept(run_of(150), day => rota(day, 5, 28))) is [only]
    and is_cycle(only, 28.0, 0.3)
}

test "a 10-day rota is named beside the moon" {
  diary = slept(run_of(365), day => {
    from_full = 29.5306 * min(moon.phase(day), 1.0 - moon.phase(day))
    0.75 * rota(day, 5, 10) + if from_full <= 3.5 { 2.0 } else { 0.0 }
  })

  expect named_in(diary) is [first, second]
    and is_cycle(first, 10.0, 0.1)
    and second == period.lunar_month
}

// Gives the periods that are suggested for each of 20 drawn diaries.
fn short_trial(nights: Size, lost_on: fn(Int) -> F64) -> List<List<Period>> {
  List.filled_by(20, seed => named_in(slept(drawn_days(seed, nights), lost_on, seed: seed)))
}

test "through noise, a 15-day or a 28-day rhythm is named, and the moon isn't" {
  set_time_limit(2m)
  (bad, length, within) = each((8, 15, 0.3), (5, 28, 0.6))
  expect short_trial(150, day => rota(day, bad, length)).count(
    named => named.any(it => is_cycle(it, F64(length), within))
      and not named.has(period.lunar_month)
  ) >= 16
}

test "through noise, five bad nights round each full moon are the moon alone" {
  set_time_limit(2m)
  expect short_trial(each(100, 150), day => moonstruck(day))
      .count(named => named == [period.lunar_month])
    >= 19
}

type Length = Int where 8 <= it <= 45
type Nights = Int where 100 <= it <= 200

test "no rota that passes is called the moon, unless it keeps within a week of it" (
  length: Length,
  bad: u8,
  start: u8,
  nights: Nights,
) {
  set_time_limit(2m)
  scan = Scan(
    slept(run_of(nights, first: new_year + start), day => rota(day, 1 + bad % (length - 1), length))
  )
  nights_gained = F64(nights) * (1.0 - 29.5306 / F64(length))
  if nights_gained.abs() < 7.0 or not passes_at(scan, length) { return }

  expect scan.suggestions() is [only] and is_cycle(only.period, F64(length), 0.3)
}

test "in a year, the moon and a rota that both pass are both named, and nothing else is" {
  set_time_limit(2m)
  (length, start) = (each(4..14), each(0, 133, 250))
  scan = Scan(
    slept(
      run_of(365, first: new_year + start),
      day => moonstruck(day, reach: 3) + 0.75 * rota(day, length / 2, length),
    )
  )
  if not passes_at(scan, length) { return }

  expect scan.suggestions().map(it => it.period).sorted() is [first, second]
    and is_cycle(first, F64(length), 0.1)
    and second == period.lunar_month
}
