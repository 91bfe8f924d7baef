import ./allowances { Study }
import ./helpers { daily, diary_of }

fn amounts(diary: Diary) -> List<F64> { smoothed(diary).nights.map(night => night.amount()) }

fn in_a_row(figures: [Figure]) -> Diary { daily(figures.size, _ => 0).with_figures(figures) }

test "a night is averaged with the one before and the one after, and an end with just one" {
  expect amounts(in_a_row([4, 10, 7, 1, 8])) == [7.0, 7.0, 6.0, 5.333, 4.5]
  expect amounts(in_a_row([4, 10, 7, 1, 8, 3])) == [7.0, 7.0, 6.0, 5.333, 4.0, 5.5]
  expect amounts(in_a_row([3, 6, 12])) == [4.5, 7.0, 9.0]
  expect amounts(in_a_row([7])) == [7.0]
}

test "an average is rounded to the nearest thousandth, and a half goes up" {
  expect amounts(in_a_row([7, 7.001])) == [7.001, 7.001]
  expect amounts(in_a_row([-7, -7.001])) == [-7.0, -7.0]
  expect amounts(in_a_row([0, 0, 2])) == [0.0, 0.667, 1.0]
  expect amounts(in_a_row([0, 0, -2])) == [0.0, -0.667, -1.0]
}

test "leveled figures are smoothed across their change" {
  rising = in_a_row([5, 6, 7, 8, 9, 10])
  expect amounts(Study(rising, [:change(on: 3)]).adjusted()) == [7.0, 7.5, 7.5, 7.5, 7.5, 8.0]
  expect amounts(rising) == [5.5, 6.0, 7.0, 8.0, 9.0, 9.5]
}

test "a missing night isn't a zero, and isn't reached across, but a recorded zero counts" {
  expect amounts(diary_of([(1, 4), (2, 10), (4, 1), (6, 8), (7, 0)])) == [7.0, 7.0, 1.0, 4.0, 4.0]
}

test "the largest figures are smoothed whole" {
  far: Figure = each(9_000_000_000, -9_000_000_000)
  expect smoothed(in_a_row([far, far, far])).figures() == [far, far, far]
}

// These are few, so that nights often meet. They include days before 1970.
type Near = Int where -8 <= it <= 8

test "the smoothed figures are those of a plain model, which looks nights up by date" (
  entries: List<(Near, Figure)>,
) {
  var recorded = Diary(Night { day: 0, figure: 7 })
  for (day, figure) in entries { _ = recorded.record(Night { day, figure }) }
  expect smoothed(recorded).nights == recorded.nights.map(night => {
    found = [-1, 0, 1].filter_map(step => recorded.figure_on(night.day + step))
    exact = found.sum(figure => F64(figure.units)) / F64(found.size)
    Night { day: night.day, figure: Figure.units((exact + 0.5).floor().to_int_clamped()) }
  })
}
