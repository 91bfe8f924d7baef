import ./helpers { daily }

fn days_among(diary: Diary) -> List<Int> { among(diary).map(night => Int(night.day)) }

test "a wild figure hides a milder one until it's gone" {
  diary = daily(89, day => if day == 40 { 75 } else if day == 50 { 0 } else { 6 + day % 2 * 2 })
  expect days_among(diary) == [40]
  expect diary.without(day => day == 40).map(days_among) == [50]
  expect diary.without(day => day is 40 | 50).map(rest => among(rest).size) == 0
}

// One odd figure among 25 that are equal is just five standard deviations out.
test "five standard deviations is too few, on either side and at any size" {
  (usual, odd) = each((7, 75), (7, 0), (-1_000_000_000, 1_000_000_000))
  expect among(daily(26, day => if day == 3 { odd } else { usual })).is_empty()
  expect days_among(daily(27, day => if day == 3 { odd } else { usual })) == [3]
}

test "a diary that never varies has none" { expect among(daily(each(1, 100), _ => 7)).is_empty() }
