import ./diary { Figure }
import ./helpers { daily, day_of, diary_of }
import ./rivals { Rivals }
import ./score
import ./shuffle

fn march(date: Int) -> Day { day_of("2026-02-28") + date }

fn run(first: Int, last: Int) -> Allowance { :aside(first: march(first), last: march(last)) }

fn change(date: Int) -> Allowance { :change(on: march(date)) }

fn in_march(entries: [(Int, Int)]) -> Diary {
  diary_of(entries.map(((date, figure)) => (Int(march(date)), figure)))
}

fn with_a_typo() -> Diary { in_march([(2, 7), (3, 6), (4, 75), (6, 8)]) }

fn rising() -> Diary { in_march([(2, 5), (3, 6), (4, 7), (5, 8), (6, 9), (7, 10)]) }

test "a night that's set aside is out of play, and a missing one isn't set aside" {
  study = Study(with_a_typo(), [each(run(4, 4), run(4, 5))])
  expect study.in_play() == in_march([(2, 7), (3, 6), (6, 8)])
  expect study.set_aside() == [Night { day: march(4), figure: 75 }]
}

test "a run is refused with its reason" {
  study = Study(with_a_typo(), [run(4, 4)])
  expect study.refusal(run(6, 2)) == :backward
  expect study.refusal(run(5, 5)) == :nothing_recorded
  expect study.refusal(run(2, 6)) == :nothing_left
  expect study.refusal(run(4, 4)) is none and study.refusal(run(-400, 3)) is none
  expect Study(with_a_typo(), [run(1, 3)]).refusal(run(4, 6)) == :nothing_left
}

test "runs may overlap, and one that's given twice is listed once" {
  study = Study(rising(), [run(3, 5), run(4, 6), run(3, 5)])
  expect study.allowances == [run(3, 5), run(4, 6)] and study.set_aside().size == 4
}

test "a change is refused with its reason, by the recorded nights and not those in play" {
  study = Study(rising(), [change(5), run(2, 3), run(7, 7)])
  expect study.refusal(change(2)) == :too_early and study.refusal(change(8)) == :too_late
  expect study.refusal(change(5)) == :repeated
  expect study.refusal(change(3)) is none and study.refusal(change(7)) is none
}

test "a sixth change is refused" {
  study = Study(in_march([(1, 7), (20, 7)]), List.filled_by(6, i => change(9 - i)))
  expect study.allowances == List.filled_by(5, i => change(9 - i))
  expect study.refusal(change(15)) == :too_many
}

test "of two runs that would leave nothing in play, the earlier is kept" {
  expect Study(rising(), [run(2, 4), :week, run(5, 7)]).allowances == [run(2, 4), :week]
  expect Study(rising(), [run(5, 7), run(2, 4), run(3, 4)]).allowances == [run(5, 7), run(3, 4)]
}

fn adjusted(recorded: Diary, made: [Allowance]) -> List<F64> {
  Study(recorded, made).adjusted().nights.map(night => night.amount())
}

test "a change levels the stretches, by the nights in play" {
  expect adjusted(rising(), [change(5)]) == [6.5, 7.5, 8.5, 6.5, 7.5, 8.5]
  expect adjusted(rising(), [change(5), run(7, 7)]) == [6.0, 7.0, 8.0, 6.5, 7.5]
}

test "a stretch with no night in play has no effect" {
  expect adjusted(rising(), [change(6), run(6, 7)]) == [5.0, 6.0, 7.0, 8.0]
  expect adjusted(with_a_typo(), [change(5), change(6)]) == adjusted(with_a_typo(), [change(6)])
}

test "the weekdays are leveled after the changes, whichever was made first" {
  recorded = in_march([(2, 4), (3, 8), (9, 6), (10, 10), (16, 8)])
  expect adjusted(recorded, [:week]) == [5.2, 6.2, 7.2, 8.2, 9.2]
  both: List<Allowance> = [:week, change(9)]
  expect adjusted(recorded, each(both, both.reversed())) == [6.533, 7.2, 6.533, 7.2, 8.533]
}

// These are few, so that runs, changes and nights often meet. They include days before 1970.
type Near = Int where -12 <= it <= 12
type Thousandths = Int where -1_000_000_000_000 <= it <= 1_000_000_000_000
type Wish = aside(Near, Near) | change(Near) | week

fn drawn_study(entries: [(Near, Thousandths)], wishes: [Wish]) -> Study {
  var recorded = Diary(Night { day: 0, figure: 7 })
  for (day, units) in entries {
    _ = recorded.record(Night { day, figure: Figure.units(units) })
  }

  Study(recorded, wishes.map(wish => match wish {
    :aside(first, last) => Allowance.aside(first: first, last: last)
    :change(on) => Allowance.change(on: on)
    :week => Allowance.week
  }))
}

fn plainly_leveled(nights: [(Int, F64)], are_together: fn(Int, Int) -> Bool) -> List<(Int, F64)> {
  nights.map(((day, figure)) => {
    group = nights.filter(other => are_together(day, other.0))
    group_average = group.sum(it => it.1) / F64(group.size)
    (day, figure - group_average + nights.sum(it => it.1) / F64(nights.size))
  })
}

test "the adjusted figures are those of a plain model, which rounds nothing" (
  entries: List<(Near, Thousandths)>,
  wishes: List<Wish>,
) {
  study = drawn_study(entries, wishes)
  var model = study.recorded.nights.map(night => (Int(night.day), night.amount()))
  for made in study.allowances {
    if made is :aside(first, last) { model.retain(it => it.0 < first or it.0 > last) }
  }

  model = plainly_leveled(
    model,
    (a, b) => not study.allowances.any(it => it is :change(on) and min(a, b) < on <= max(a, b)),
  )
  if wishes.has(:week) { model = plainly_leveled(model, (a, b) => (a - b) % 7 == 0) }
  nights = study.adjusted().nights
  expect nights.map(night => Int(night.day)) == model.map(it => it.0)
  for i, night in nights { expect night.amount().is_near(model[i].1, 0.002) }
}

test "taking one allowance back leaves all the others in force" (
  entries: List<(Near, Thousandths)>,
  wishes: List<Wish>,
) {
  study = drawn_study(entries, wishes)
  for taken in study.allowances {
    others = study.allowances.filter(it => it != taken)
    expect Study(study.recorded, others).allowances == others
  }
}

test "a figure that's leveled far past a billion is kept whole, and scored exactly" {
  sign = each(1, -1)
  recorded = daily(
    diary.longest_span,
    day => sign * if 0 < day < 60 { -1_000_000_000 } else { 1_000_000_000 },
  )
  far = Study(recorded, [:change(on: 60), :week]).adjusted()
  expect far.nights[0].amount().abs().is_near(2.93e9, 0.01e9)
  expect Rivals(far).scores_at(30)[0] == score.score_at(shuffle.shuffled(far, 0), 30)
}
