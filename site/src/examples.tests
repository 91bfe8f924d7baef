import ./rules/allowances { Study }
import ./rules/drawing { named_in }
import ./rules/period
import ./rules/trial { Trial }

test "each example has the rhythm that was planted in it, and no other" {
  expect named_in(Example.moonstruck.diary()) == [period.lunar_month]
  expect named_in(Example.sundays.diary()) == [period.week]
  expect named_in(Example.rota.diary()) == [9]
  expect named_in(Example.streaks.diary()).is_empty()
    and named_in(Example.newcomer.diary()).is_empty()
}

test "the night owl's moon shows only once the week is allowed for" {
  expect named_in(Example.weekends.diary()) == [period.week]
  allowed = Trial(Study(Example.weekends.diary(), [:week]))
  expect allowed.scan.suggestions() == [allowed.scan.moon()]
  expect allowed.plain_moon.standing() == :like_chance
}
