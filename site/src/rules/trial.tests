import random
import ./allowances { Allowance }
import ./diary { Day, Diary, Figure, Night }
import ./helpers { daily, day_of }
import ./moon

// It has 180 nights of 7 hours, noise of 0.8 hours and 8% missing. Fridays and Saturdays gain 2
// hours, and every night from the 91st gains 1.5. The first day of 1970 was a Thursday.
fn drawn(seed: Int, lost_to_moon: F64) -> Study {
  var rng = random.new(seed), nights = List<Night>()
  first = day_of("2025-01-01") + rng.below(365)
  for day in first..first + 180 {
    var hours = 7.0 + 0.8 * rng.normal()
    if day % 7 is 1 | 2 { hours += 2.0 }
    if day >= first + 90 { hours += 1.5 }
    if (moon.nearest_full_night(day) - day).abs() <= 1 { hours -= lost_to_moon }
    if rng.chance(0.08) { continue }
    nights.push(Night { day, figure: Figure.units((1000.0 * hours).round().to_int_clamped()) })
  }

  var made = Diary(nights[0])
  for night in nights { _ = made.record(night) }
  Study(made, [:week, :change(on: first + 90)])
}

test "allowing for lie-ins and a change raises few false alarms" {
  set_time_limit(3m)
  trials = List.filled_by(100, seed => Trial(drawn(seed, 0.0)))
  expect trials.count(it => not it.scan.suggestions().is_empty()) <= 10
}

test "allowing for lie-ins and a change lets the moon show" {
  set_time_limit(2m)
  trials = List.filled_by(20, seed => Trial(drawn(seed, 1.5)))
  expect trials.count(it => it.scan.moon().is_suggested()) >= 15
}

test "the count with no allowances is the one that the moon had before" {
  study = drawn(1, 1.5)
  before = Scan(study.recorded).moon().rivals_beaten()
  expect Trial(study).plain_moon.rivals_beaten() == before
    and before < Trial(study).scan.moon().rivals_beaten()
}

test "with no allowances, the scan is the diary's own" {
  recorded = drawn(1, 1.5).recorded
  expect Trial(Study(recorded, [])).scan == Scan(recorded)
}

test "nights that are set aside are scanned as missing, whatever their figures" {
  study = drawn(2, 1.5)
  (from, to) = each((0, 40), (80, 100), (150, 150))
  (first, last) = (study.recorded.nights[from].day, study.recorded.nights[to].day)
  wild = study.recorded.with_figures(
    study.recorded.nights.map(night => if first <= night.day <= last { 999 } else { night.figure })
  )
  missing = study.recorded.without(day => first <= day <= last) else panic("some nights are left")
  run: Allowance = :aside(first: first, last: last)
  expect Trial(Study(wild, study.allowances + [run])).scan
    == Trial(Study(missing, study.allowances)).scan
}

test "the week isn't suggested even if it's too faint to level" {
  faint = daily(210, _ => 7).with_figures(
    List.filled_by(
      210,
      day => Figure.units(if day % 7 == 0 and day * day % 11 > 4 { 7001 } else { 7000 }),
    )
  )
  allowed = Trial(Study(faint, [:week])).scan
  expect allowed.diary == faint and Scan(faint).week().is_suggested()
  expect allowed.week().standing() == :allowed_for
}
