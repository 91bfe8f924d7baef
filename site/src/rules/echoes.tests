import math
import ./drawing {
  drawn_days, is_about, moonstruck, named_in, passes_at, patchy, rota, slept, verdicts, weekend,
}
import ./helpers { daily, new_year, run_of }
import ./moon
import ./scan { Scan }

fn lost(is_bad: Bool) -> F64 {
  if is_bad { -4.0 } else { 0.0 }
}

fn is_full(day: Int) -> Bool { moon.nearest_full_night(day) == day }

// These have one rhythm, which is named without its echoes.

test "one bad night at each full moon is put down to the moon alone" {
  set_time_limit(2m)
  years = verdicts(20, seed => patchy(365, seed, day => lost(is_full(day))))
  expect years.count(named => named == [period.lunar_month]) >= 18
}

test "through noise, five bad nights round each full moon are the moon alone" {
  set_time_limit(2m)
  nights = each(100, 150)
  all = verdicts(20, seed => slept(drawn_days(seed, nights), day => moonstruck(day), seed: seed))
  expect all.count(named => named == [period.lunar_month]) >= 19
}

test "bad Thursdays are put down to the week alone" {
  set_time_limit(2m)
  years = verdicts(20, seed => patchy(365, seed, day => lost(day % 7 == 0)))
  expect years.count(named => named == [period.week]) >= 17
}

test "one bad night in 14, or in 21, is put down to that cycle alone" {
  set_time_limit(2m)
  days = each(14, 21)
  years = verdicts(20, seed => patchy(365, seed, day => lost(day % days == 0)))
  expect years.count(it => it is [only] and is_about(only, F64(days))) >= 17
}

test "a broad rhythm, or the week with a few freak nights, has no thin spoke named beside it" {
  set_time_limit(2m)
  broad = verdicts(20, seed => patchy(365, seed, day => 0.6 * (math.tau * F64(day) / 12.0).sin()))
  expect broad.count(named => named is [only] and is_about(only, 12.0)) >= 19
  freakish = verdicts(
    20,
    seed => patchy(365, seed, day => weekend(day) + if day * day % 163 == 1 { 30.0 } else { 0.0 }),
  )
  expect freakish.count(named => named.all(it => it == period.week)) >= 19
}

test "a thin spoke is found among the largest figures, even with a night that's at the other limit" {
  diary =
    daily(365, day => if day % 14 == 0 and day != 140 { 1_000_000_000 } else { -1_000_000_000 })

  expect Scan(diary).suggestions() is [only] and is_about(only.period, 14.0)
}

type Tenths = Int where 60 <= it <= 360

// With no noise there are no false alarms, so this has to hold every time.
test "a rhythm one night wide is named alone, whatever its length, if its own period passes" (
  length: Tenths,
  offset: Tenths,
  seed: u8,
) {
  set_time_limit(2m)
  scan = Scan(patchy(365, seed, day => lost((10 * day + offset) % length < 10), noise: 0.0))
  days = F64(length) / 10.0
  to_beat = finding.score_to_beat(scan.sweep.rival_bests)
  if not scan.sweep.samples.any(it => it.score > to_beat and is_about(it.period, days)) { return }

  expect scan.suggestions() is [only] and is_about(only.period, days)
}

// These have a rhythm that could be taken for the moon.

test "one bad night in 30 isn't put down to the moon, or to half of 30" {
  scan = Scan(patchy(365, each(0..3), day => lost(day % 30 == 0), noise: 0.2))
  expect scan.suggestions() is [only] and is_about(only.period, 30.0)
}

test "five bad nights in 28 aren't put down to the moon, or to the week" {
  expect named_in(slept(run_of(150), day => rota(day, 5, 28))) is [only] and is_about(only, 28.0)
}

test "a 15-day rota is named, and the moon is its echo" {
  scan = Scan(slept(run_of(150), day => rota(day - 5, 8, 15)))
  expect scan.suggestions().map(it => it.period) == [15]
  expect scan.moon().standing() == :echo(:rhythm(15))
}

test "bad nights at both the new and the full moon are a cycle of 14.8 days, and not the moon" {
  set_time_limit(2m)
  years = verdicts(
    20,
    seed => patchy(365, seed, day => lost(is_full(day) or moon.nearest_new_night(day) == day)),
  )
  expect years.count(
    named => named.any(it => is_about(it, 14.8)) and not named.has(period.lunar_month)
  ) >= 17
}

test "through noise, a 15-day or a 28-day rhythm is named, and the moon isn't" {
  set_time_limit(2m)
  (bad, length, within) = each((8, 15, 0.3), (5, 28, 0.6))
  all = verdicts(
    20,
    seed => slept(drawn_days(seed, 150), day => rota(day, bad, length), seed: seed),
  )
  expect all.count(
    named => named.any(it => is_about(it, F64(length), within: within))
      and not named.has(period.lunar_month)
  ) >= 16
}

type Length = Int where 8 <= it <= 45
type Nights = Int where 100 <= it <= 200

test "no rota that passes is called the moon, unless it keeps within a week of it" (
  length: Length,
  bad: u8,
  start: u8,
  nights: Nights,
) {
  set_time_limit(2m)
  scan = Scan(
    slept(run_of(nights, first: new_year + start), day => rota(day, 1 + bad % (length - 1), length))
  )
  nights_gained = F64(nights) * (1.0 - 29.5306 / F64(length))
  if nights_gained.abs() < 7.0 or not passes_at(scan, length) { return }

  expect scan.suggestions() is [only] and is_about(only.period, F64(length))
}

// These have two rhythms, and neither is the other's echo.

test "long weekends are still named beside bad full moons" {
  set_time_limit(2m)
  years = verdicts(20, seed => patchy(365, seed, day => lost(is_full(day)) + weekend(day)))
  expect years.count(named => named.has(period.week)) >= 17
}

test "a week that's really there is named beside a thin rhythm of whole weeks, on any weekday" {
  set_time_limit(2m)
  (days, weekday) = (each(14, 21), each(0..7))
  named =
    named_in(patchy(365, weekday, day => lost(day % days == weekday) + weekend(day), noise: 0.4))
  expect named is [first, second] and first == period.week and is_about(second, F64(days))
}

test "a 10-day rota is named beside the moon" {
  diary = slept(run_of(365), day => {
    from_full = 29.5306 * min(moon.phase(day), 1.0 - moon.phase(day))
    0.75 * rota(day, 5, 10) - if from_full <= 3.5 { 2.0 } else { 0.0 }
  })

  expect named_in(diary) is [first, second]
    and is_about(first, 10.0, within: 0.1)
    and second == period.lunar_month
}

test "in a year, the moon and a rota that both pass are both named, and nothing else is" {
  set_time_limit(2m)
  (length, start) = (each(4..14), each(0, 133, 250))
  scan = Scan(
    slept(
      run_of(365, first: new_year + start),
      day => moonstruck(day, reach: 3) + 0.75 * rota(day, length / 2, length),
    )
  )
  if not passes_at(scan, length) { return }

  expect scan.suggestions().map(it => it.period).sorted() is [first, second]
    and is_about(first, F64(length), within: 0.1)
    and second == period.lunar_month
}
