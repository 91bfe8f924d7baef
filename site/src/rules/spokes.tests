import ./drawing { drawn_days, named_in, passes_at, rota, slept, verdicts }
import ./helpers { new_year, run_of }
import ./scan { Scan }

test "two bad nights in six are a cycle of exactly 6 days, which is in the table" {
  scan = Scan(slept(run_of(each(180, 270, 365)), day => rota(day, 2, 6)))
  expect scan.suggestions().map(it => it.period) == [6]
  expect scan.strongest().any(it => it.period == 6 and it.score == 100)
}

test "every other night is a cycle of exactly 2 days" {
  expect named_in(slept(run_of(100), day => rota(day, 1, 2))) == [2]
}

test "through noise, two bad nights in six are a cycle of 6 days alone" {
  set_time_limit(2m)
  expect verdicts(20, seed => slept(drawn_days(seed, 270), day => rota(day, 2, 6), seed: seed))
      .count(named => named == [6])
    >= 16
}

type Length = Int where 2 <= it <= 26
type Nights = Int where 80 <= it <= 270

test "any rota whose own period passes is named exactly, and alone" (
  length: Length,
  bad: u8,
  start: u8,
  nights: Nights,
) {
  set_time_limit(2m)
  scan = Scan(
    slept(run_of(nights, first: new_year + start), day => rota(day, 1 + bad % (length - 1), length))
  )
  if not passes_at(scan, length) { return }

  expect scan.suggestions().map(it => it.period.units) == [length * 10_000]
}
