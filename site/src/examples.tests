import ./rules/allowances { Study }
import ./rules/period
import ./rules/scan { Scan }
import ./rules/trial { Trial }

fn suggested(example: Example) -> List<Text> {
  Scan(example.diary()).suggestions().map(it => period.days(it.period).to_fixed(1))
}

test "each example has the rhythm that was planted in it, and no other" {
  expect suggested(:moonstruck) == ["29.5"]
  expect suggested(:sundays) == ["7.0"]
  expect suggested(:rota) == ["9.0"]
  expect suggested(:streaks).is_empty() and suggested(:newcomer).is_empty()
}

test "the night owl's moon shows only once the week is allowed for" {
  expect suggested(:weekends) == ["7.0"]
  allowed = Trial(Study(Example.weekends.diary(), [:week]))
  expect allowed.scan.suggestions() == [allowed.scan.moon()]
  expect allowed.plain_moon.standing() == :like_chance
}
