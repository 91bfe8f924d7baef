import ./allowances { Allowance }
import ./diary { Figure }
import ./drawing { moonstruck, patchy, patchy_start, weekend }
import ./helpers { daily }

// It has 180 nights with long weekends, and every night from the 91st gains 1.5 hours. Both are
// allowed for.
fn night_owl(seed: Int, lost_to_moon: F64) -> Study {
  change = patchy_start(seed) + 90
  recorded = patchy(180, seed, day => {
    gain = if day >= change { 1.5 } else { 0.0 }
    weekend(day) + gain + lost_to_moon / 2.0 * moonstruck(day, reach: 1)
  })

  Study(recorded, [:week, :change(on: change)])
}

test "allowing for lie-ins and a change raises few false alarms" {
  set_time_limit(3m)
  trials = List.filled_by(100, seed => Trial(night_owl(seed, 0.0)))
  expect trials.count(it => not it.scan.suggestions().is_empty()) <= 10
}

test "allowing for lie-ins and a change lets the moon show" {
  set_time_limit(2m)
  trials = List.filled_by(20, seed => Trial(night_owl(seed, 1.5)))
  expect trials.count(it => it.scan.moon().is_suggested()) >= 15
}

test "the count with no allowances is the one that the moon had before" {
  study = night_owl(1, 1.5)
  before = Scan(study.recorded).moon().rivals_beaten()
  expect Trial(study).plain_moon.rivals_beaten() == before
    and before < Trial(study).scan.moon().rivals_beaten()
}

test "with no allowances, the scan is the diary's own" {
  recorded = night_owl(1, 1.5).recorded
  expect Trial(Study(recorded, [])).scan == Scan(recorded)
}

test "nights that are set aside are scanned as missing, whatever their figures" {
  study = night_owl(2, 1.5)
  (from, to) = each((0, 40), (80, 100), (150, 150))
  (first, last) = (study.recorded.nights[from].day, study.recorded.nights[to].day)
  wild = study.recorded.with_figures(
    study.recorded.nights.map(night => if first <= night.day <= last { 999 } else { night.figure })
  )
  missing = study.recorded.without(day => first <= day <= last) else panic("some nights are left")
  run: Allowance = :aside(first: first, last: last)
  expect Trial(Study(wild, study.allowances + [run])).scan
    == Trial(Study(missing, study.allowances)).scan
}

test "the week isn't suggested even if it's too faint to level" {
  faint = daily(210, _ => 7).with_figures(
    List.filled_by(
      210,
      day => Figure.units(if day % 7 == 0 and day * day % 11 > 4 { 7001 } else { 7000 }),
    )
  )
  allowed = Trial(Study(faint, [:week])).scan
  expect allowed.diary == faint and Scan(faint).week().is_suggested()
  expect allowed.week().standing() == :allowed_for
}
