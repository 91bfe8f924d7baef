import ./rules/diary { Figure }
import ./rules/helpers { daily }

type Thousandths = Int where -900_000_000_000 <= it <= 900_000_000_000
type Rise = Int where 1 <= it <= 1_000_000_000

// Reads back a number such as 7.50 or 12.3k, in thousandths.
fn amount_of(word: Str) -> F64 {
  (digits, scale) = if word.strip_suffix("M") is some(millions) {
    (millions, 1e9)
  } else if word.strip_suffix("k") is some(thousands) {
    (thousands, 1e6)
  } else {
    (word, 1e3)
  }

  scale * (digits.to_float() else panic("that isn't a number"))
}

test "a rhythm's two averages are shown closely enough to tell which is higher" (
  low: Thousandths,
  rise: Rise,
) {
  figures = List.filled_by(21, day => Figure.units(if day % 7 == 0 { low + rise } else { low }))
  words = contrast(daily(21, _ => 0).with_figures(figures), period.week).words().list()
  (shown_high, shown_low) = (amount_of(words[3]), amount_of(words[10]))
  expect shown_high > shown_low
  expect (shown_low - F64(low)).abs() <= F64(rise)
  expect (shown_high - F64(low + rise)).abs() <= F64(rise)
}
