import ./helpers { day_of, diary_of }

test "nights that are whole cycles apart have the same phase" {
  winding = Winding { pivot: 10, period: 2.5 }
  places = winding.beads(diary_of([(6, 1), (10, 1), (11, 1), (16, 1)])).map(bead => bead.place)
  expect places.map(place => place.turn) == [-2, 0, 0, 2]
  expect places.map(place => place.phase) == [10_000, 0, 10_000, 10_000]
}

test "the pivot is the full moon nearest the middle of the diary" {
  diary = diary_of([(day_of("2018-06-01"), 1), (day_of("2018-09-30"), 1)])
  expect Winding(diary, 7).pivot == day_of("2018-07-27")
}
