import ./helpers { daily }

test "a shuffle is the same each time, and differs from the next" {
  diary = daily(100, day => day)
  expect shuffled(diary, 1) == shuffled(diary, 1)
  expect shuffled(diary, 1) != shuffled(diary, 2) and shuffled(diary, 1) != diary
}

test "most nights still follow the night that they did" {
  figures = shuffled(daily(400, day => day), each(0..5)).figures()
  kept =
    List.filled_by(399, i => figures[i + 1].units - figures[i].units).count(step => step == 1000)

  // Runs of 1 to 14 nights are 7.5 long on average, so there are about 53 cuts.
  expect 330 < kept < 360
}

expect [1, 21, 180, 3000].map(count => longest_run(daily(count, _ => 1))) == [1, 4, 13, 14]
