import ./helpers { day_of, diary_of }

fn march(date: Int) -> Day { day_of("2026-02-28") + date }

fn run(first: Int, last: Int) -> Allowance { :aside(first: march(first), last: march(last)) }

fn change(date: Int) -> Allowance { :change(on: march(date)) }

fn in_march(entries: [(Int, Int)]) -> Diary {
  diary_of(entries.map(((date, figure)) => (Int(march(date)), figure)))
}

fn with_a_typo() -> Diary { in_march([(2, 7), (3, 6), (4, 75), (6, 8)]) }

fn rising() -> Diary { in_march([(2, 5), (3, 6), (4, 7), (5, 8), (6, 9), (7, 10)]) }

test "a night that's set aside is out of play, and a missing one isn't set aside" {
  study = Study(with_a_typo(), [each(run(4, 4), run(4, 5))])
  expect study.in_play() == in_march([(2, 7), (3, 6), (6, 8)])
  expect study.set_aside() == [Night { day: march(4), figure: 75 }]
}

test "a run is refused with its reason" {
  study = Study(with_a_typo(), [run(4, 4)])
  expect study.refusal(run(6, 2)) == :backward
  expect study.refusal(run(5, 5)) == :nothing_recorded
  expect study.refusal(run(2, 6)) == :nothing_left
  expect study.refusal(run(4, 4)) is none and study.refusal(run(-400, 3)) is none
  expect Study(with_a_typo(), [run(1, 3)]).refusal(run(4, 6)) == :nothing_left
}

test "runs may overlap, and one that's given twice is listed once" {
  study = Study(rising(), [run(3, 5), run(4, 6), run(3, 5)])
  expect study.allowances == [run(3, 5), run(4, 6)] and study.set_aside().size == 4
}

test "a change is refused with its reason, by the recorded nights and not those in play" {
  study = Study(rising(), [change(5), run(2, 3), run(7, 7)])
  expect study.refusal(change(2)) == :too_early and study.refusal(change(8)) == :too_late
  expect study.refusal(change(5)) == :repeated
  expect study.refusal(change(3)) is none and study.refusal(change(7)) is none
}

test "a sixth change is refused" {
  study = Study(in_march([(1, 7), (20, 7)]), List.filled_by(6, i => change(9 - i)))
  expect study.allowances == List.filled_by(5, i => change(9 - i))
  expect study.refusal(change(15)) == :too_many
}

test "of two runs that would leave nothing in play, the earlier is kept" {
  expect Study(rising(), [run(2, 4), :week, run(5, 7)]).allowances == [run(2, 4), :week]
  expect Study(rising(), [run(5, 7), run(2, 4), run(3, 4)]).allowances == [run(5, 7), run(3, 4)]
}
