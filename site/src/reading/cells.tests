import ./paste { Paste }
import ./pasting { figures, nights }

fn figure(text: Str) -> Figure? { Cell(text).figure(Notation { unit: :hours }) }

test "there are many ways to write seven and a half" {
  expect figure(
    each("7.5", " 7,5 ", "7.5%", "7:30", "07:30:00", "7h30", "7h 30m", "7.5 Hours", "450 min")
  ) == 7.5
}

test "a blank is never zero, and zero is never blank" {
  expect Cell(each("", "  ", "-", "N/A", "NaN", "null")) == :blank
  expect figure("") is none and figure("0") == 0
}

test "what can't be read has no figure" {
  expect figure(each("bad", "7:75", "7 8", "6-7", "h", "m", "inf", "1e12", "1,2,3")) is none
}

test "a figure that's read is within a billion of zero" {
  expect figure("1000000000") == 1_000_000_000 and figure("-1000000000") == -1_000_000_000
  expect figure(each("1000000000.001", "-1000000000.001")) is none
}

expect figure("12,345.5") == 12_345.5 and figure("0,125") == 0.125 and figure("-2") == -2
expect Cell("45 min").figure(Notation { unit: :minutes }) == 45

test "a decimal comma isn't taken for thousands because three digits follow it" {
  expect figures("1 March 2026;7,5 / 2 March 2026;6,833 / 3 March 2026;8") == "7.5 6.833 8"
  expect figures("2026-03-01 7,125 h / 2026-03-02 6,5 h") == "7.125 6.5"
  expect figures("2026-03-01\t{each("-0,125", ",125", "1234,125")}").ends_with(".125")
  expect figures("2026-03-01, -1,5 / 2026-03-02, 7,5") == "-1.5 7.5"
}

test "a comma still sets off thousands, whatever another column has" {
  expect figures("2026-03-01\t8,432\t7,5 / 2026-03-02\t987\t6") == "8432 987"
  expect figures("2026-03-01\t1,234.5 / 2026-03-02\t7,5 / 2026-03-03\t1,000,000")
    == "1234.5 7.5 1000000"
}

test "a length of time is in the same unit as the plain numbers round it" {
  expect figures("2026-03-01 35 / 2026-03-02 1h 10m / 2026-03-03 20 min / 2026-03-04 40")
    == "35 70 20 40"
  expect figures("2026-03-01 7.5 / 2026-03-02 45 min / 2026-03-03 6") == "7.5 0.75 6"
  expect figures("2026-03-01 7 / 2026-03-02 75 / 2026-03-03 6:30 / 2026-03-04 8") == "7 75 6.5 8"
  expect figures("2026-03-01 20 / 2026-03-02 45 min / 2026-03-03 10") == "20 45 10"
}

test "a chosen unit only applies while there are plain numbers to go with it" {
  expect nights(Paste { text: "2026-03-01 7:30", unit: :minutes }) == ["2026-03-01 7.500"]
  expect nights(Paste { text: "2026-03-01 7\n2026-03-02 45 min", unit: :hours })
    == ["2026-03-01 7.000", "2026-03-02 0.750"]
}

test "no text makes it panic" (text: Text) { expect Cell(text).is_figure() or figure(text) is none }
