import math { tau }
import ./diary { Night }
import ./drawing { is_about, named_in, restless, verdicts }
import ./helpers { daily, diary_of }
import ./shuffle

fn wave(day: Int, length: F64) -> F64 { 12.0 * (tau * F64(day) / length).sin() }

fn spike(day: Int, length: Int) -> F64 {
  if day % length == 0 { 35.0 } else { 0.0 }
}

fn skipping(diary: Diary, is_skipped: fn(Int) -> Bool) -> Diary {
  diary.without(day => is_skipped(day)) else panic("some nights are left")
}

test "a lunar rhythm is put down to the moon" {
  scan = Scan(restless(180, each(1..4), day => wave(day, 29.53)))
  expect scan.suggestions() == [scan.moon()] and scan.week().standing() == :like_chance
}

test "one bad night a week is put down to the week, and not to its echoes" {
  scan = Scan(restless(140, each(1..4), day => spike(day, 7)))
  expect scan.suggestions() == [scan.week()] and scan.moon().standing() == :like_chance
  expect scan.strongest().count(it => it.standing() == :echo(:rhythm(7))) == 4
}

test "a rhythm that nobody named is found, be it a wave or a spike" {
  seed = each(1..4)
  expect named_in(restless(150, seed, day => wave(day, 12.0))) is [only] and is_about(only, 12.0)
  expect named_in(restless(150, seed, day => spike(day, 9))) == [9]
}

test "two rhythms are both found" {
  expect named_in(restless(240, each(1..3), day => wave(day, 29.53) + wave(day, 7.0)))
    == [period.week, period.lunar_month]
}

test "the moon isn't blamed for a strong rhythm that's near its own" {
  scan = Scan(restless(240, 1, day => 3.0 * wave(day, 28.0)))
  expect scan.moon().standing() is :echo(_)
  expect scan.suggestions().map(it => period.days(it.period).round()) == [28.0]
}

test "skipping every weekend, or every full moon, makes no rhythm" {
  expect named_in(skipping(restless(150, 1, _ => 0.0), day => day % 7 >= 5)).is_empty()
  expect named_in(skipping(restless(150, 1, _ => 0.0), day => day * 2 % 59 <= 10)).is_empty()
}

test "a perfect lunar rhythm waits for its 89th night" {
  perfect = List.filled_by(89, day => (day, wave(day, 29.53).to_int_clamped()))
  expect Scan(diary_of(perfect[..88])).moon().standing() == :too_few_cycles
  expect Scan(diary_of(perfect)).moon().is_suggested()
}

test "odd diaries have nothing to suggest" {
  diary = each(
    daily(1, _ => 5),
    daily(120, _ => 5),
    daily(120, day => day),
    daily(120, day => if day < 50 { 3 } else { 8 }),
    daily(120, day => if day == 40 { 1_000_000_000 } else { 7 }),
    diary_of(List.filled_by(40, i => if i < 20 { (i, 3) } else { (i + 85, 8) })),
    diary_of([(0, 1), (100, 9), (200, 4)]),
  )
  expect Scan(diary).suggestions().is_empty()
}

test "noise raises a false alarm about once in 20, at most" {
  set_time_limit(2m)
  expect verdicts(200, seed => restless(100, seed, _ => 0.0)).count(named => not named.is_empty())
    <= 10
}

test "streaky noise seldom passes for the moon" {
  set_time_limit(2m)
  diaries = List.filled_by(100, seed => restless(100, seed, _ => 0.0, streak: 0.5))
  expect diaries.count(diary => Scan(diary).moon().is_suggested()) <= 5
}

test "a faint lunar rhythm is found among the seasons of the longest diary" {
  set_time_limit(5m)
  longest = restless(diary.longest_span, 1, day => wave(day, 29.53) / 4.0 + wave(day, 365.25))
  expect named_in(longest) == [period.lunar_month]
}

test "the moon and the week meet the shuffles there, and any other winding meets their bests" {
  diary = skipping(restless(90, 1, day => wave(day, 11.0) / 2.0), day => day % 13 == 4)
  scan = Scan(diary)
  dealt = List.filled_by(200, rival => shuffle.shuffled(diary, rival))
  for tried in [period.week, period.lunar_month] {
    own = score.score_at(diary, tried)
    expect scan.rivals_beaten_at(tried) == dealt.count(it => score.score_at(it, tried) < own)
    expect scan.rivals_beaten_at(tried) > scan.sweep.rival_bests.count(best => best < own)
  }

  // These are a peak, a notch on its shoulder, and a winding between two notches.
  others: [Period; 3] = [scan.findings[2].period, 11.3, 11.0123]
  for tried in others {
    own = score.score_at(diary, tried)
    expect scan.rivals_beaten_at(tried) == scan.sweep.rival_bests.count(best => best < own)
    expect 0 < scan.rivals_beaten_at(tried) < dealt.count(it => score.score_at(it, tried) < own)
  }
}

type Gaps = List<Gap> where it.size <= 4
type Gap = Int where 0 <= it <= 400

test "however far off its stray dates are, a short diary is judged as a short one" (gaps: Gaps) {
  var strayed = restless(24, 1, day => wave(day, 29.53)), day = 23
  for gap in gaps {
    day += gap + 1
    _ = strayed.record(Night { day, figure: 100 })
  }

  // A night counts unless it's in some stretch of 15 that has no figure.
  recorded = Set.of(strayed.nights.map(night => Int(night.day)))
  var uncounted = Set<Int>()
  for start in 0..day {
    stretch = List.filled_by(15, step => start + step)
    if stretch.any(night => recorded.has(night)) { continue }
    for night in stretch { uncounted.add(night) }
  }

  counted = day + 1 - uncounted.size
  scan = Scan(strayed)
  expect scan.moon().standing() == :too_few_cycles
  expect scan.sweep.samples.all(it => 3 * it.period.units <= counted * 10_000)
  expect scan.sweep.samples.any(it => it.period.units == counted / 3 * 10_000)
}
