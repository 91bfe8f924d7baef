import ./drawing { drawn_days, is_about, moonstruck, named_in, rota, slept, verdicts }
import ./helpers { day_of, run_of }
import ./scan { Scan }

const bad_runs = [
  "2026-01-01", "2026-01-30", "2026-03-01", "2026-03-30", "2026-04-29", "2026-05-28",
]

fn from_to(first: Str, last: Str) -> List<Int> {
  run_of(day_of(last) - day_of(first) + 1, first: day_of(first))
}

test "bad full moons are the moon, wherever the diary begins, ends or breaks" {
  days = each(
    from_to("2026-01-01", "2026-05-31"),
    from_to("2026-01-01", "2026-02-03") + from_to("2026-03-01", "2026-05-31"),
    from_to("2026-01-30", "2026-05-03"),
  )
  diary = slept(days, day => if bad_runs.any(it => 0 <= day - day_of(it) < 5) { -2.0 } else { 0.0 })
  expect named_in(diary) == [period.lunar_month]
}

test "a 28-day cycle that's recorded in two winters is named, and nothing else is" {
  days = from_to("2026-01-01", "2026-03-31") + from_to("2027-01-01", "2027-03-31")
  expect named_in(slept(days, day => rota(day, 6, 28))) is [only] and is_about(only, 28.0)
}

test "the moon is found through noise and two breaks" {
  set_time_limit(3m)
  diaries = List.filled_by(
    100,
    seed => slept(drawn_days(seed, 100, break_count: 2), day => moonstruck(day), seed: seed),
  )
  expect diaries.count(it => Scan(it).moon().is_suggested()) >= 98
}

test "a steady gain or a sudden one is seldom taken for a rhythm, with two breaks" {
  set_time_limit(3m)
  is_steady = each(true, false)
  all = verdicts(100, seed => {
    days = drawn_days(seed, 100, break_count: 2)
    slept(
      days,
      day => if is_steady {
        2.0 * F64(day - days[0]) / F64(days[99] - days[0])
      } else if day >= days[50] {
        2.0
      } else {
        0.0
      },
      seed: seed,
    )
  })

  expect all.count(named => not named.is_empty()) <= 5
}

type Nights = Int where 89 <= it <= 140
type Breaks = Int where 0 <= it <= 4
type Length = Int where 4 <= it <= 29
type Reach = Int where 1 <= it <= 4
type Rhythm = moon(Reach) | rota(Length, bad: u8)

test "where nothing drifts, no period is a trend's echo" (
  rhythm: Rhythm,
  nights: Nights,
  breaks: Breaks,
  seed: u16,
) {
  set_time_limit(2m)
  scan = Scan(slept(drawn_days(seed, nights, break_count: breaks), day => match rhythm {
    :moon(reach) => moonstruck(day, reach: reach)
    :rota(length, bad) => rota(day, 1 + bad % (length - 1), length)
  }))

  expect scan.strongest().all(it => it.standing() != :echo(:trend))
}

test "a moon that passes beside a real trend is still named" {
  set_time_limit(2m)
  moons = List.filled_by(40, seed => {
    days = drawn_days(seed, 100, break_count: 3)
    Scan(slept(days, day => moonstruck(day) - if day < days[50] { 1.0 } else { 0.0 }, seed: seed))
      .moon()
  })

  expect moons.count(it => it.standing() is :echo(_)) <= 1
    and moons.count(it => it.is_suggested()) >= 30
}
