import ./helpers { diary_of, whole }

test "nights are kept by date, however they arrive" {
  diary = diary_of([(12, 7), (10, 5), (15, 6)])
  expect diary.nights.map(night => night.day) == [10, 12, 15]
  expect diary.span() == 6 and diary.missing_count() == 3
}

test "a recorded zero is a figure, and a missing night has none" {
  diary = diary_of([(1, 0), (3, 8)])
  expect diary.figure_on(1) == whole(0)
  expect diary.figure_on(2) is none
}

test "a date keeps its first figure" {
  var diary = diary_of([(1, 5)])
  expect not diary.record(Night { day: 1, figure: 9 })
  expect diary.figures() == [whole(5)]
}
