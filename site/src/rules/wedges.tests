import ./helpers { diary_of }
import ./period { Period }

const weekly = Winding { pivot: 0, period: 7 }

test "each weekday has a wedge of its own" {
  expect [-1, 0, 1, 2, 3, 4, 5, 6, 7].map(day => wedge_of(weekly, day))
    == [6, 0, 1, 2, 3, 4, 5, 6, 0]
}

test "the top wedge has the nights on both sides of the pivot" {
  lunar = Winding { pivot: 0, period: period.lunar_month }
  expect [-3, -2, 0, 2, 3].map(day => wedge_of(lunar, day)) == [6, 0, 0, 0, 1]
}

test "an average leaves out a missing night, and includes a recorded zero" {
  found = tallies(diary_of([(0, 8), (14, 6), (1, 8), (8, 0)]), weekly)
  expect found[0].average() == 7.0 and found[1].average() == 4.0
  expect found[2].average() is none
}

test "each night is in just one wedge" (days: List<u8>, length: Period) {
  diary = diary_of([(0, 1)] + days.map(day => (Int(day), 1)))
  expect tallies(diary, Winding(diary, length)).sum(found => found.count) == diary.nights.size
}

test "a night on the edge between two wedges is in the later one" {
  fortnightly = Winding { pivot: 0, period: 14 }
  expect [-2, -1, 0, 1, 12, 13].map(day => wedge_of(fortnightly, day)) == [6, 0, 0, 1, 6, 0]
}
