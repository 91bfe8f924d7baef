import time
import /site/src/rules/helpers { day_of }
import ./pasting { nights }

test "the same diary is read from each kind of text" {
  text = each(
    "2026-03-01 7.5\n2026-03-02\n2026-03-03 6",
    "2026-03-01 7,5\n2026-03-03 6,0",
    "2026-03-01: 7h 30m\n\n2026-03-03: 360 min",
    "2026-03-01 - 7:30 woke twice\n2026-03-03 - 6:00",
    "\u{feff}date,hours\r\n2026-03-03,6\r\n2026-03-02,\r\n2026-03-01,7.5\r\n",
    "Note\tDate\tHours\nok\t1/3/26\t7.5\n\t2/3/26\tn/a\n\t3/3/26\t6",
    "2026-03-01\t7.5\n2026-03-03 6:00",
    "01.03.2026;7,5\r03.03.2026;6",
    "3/1/2026,7.5,\"late\n3/3/2026,6,fine",
    "\"Mar 1, 2026\",7.5\n\"Mar 3, 2026\",6",
    "Sun, Mar 1, 2026, 7.5\nTue, Mar 3, 2026, 6",
  )
  expect nights(Paste { text }) == ["2026-03-01 7.500", "2026-03-03 6.000"]
  expect Reading(Paste { text }).left_out.is_empty()
}

test "each line that's left out is reported" {
  paste = Paste {
    text: "day,x\n2026-03-01,7\n2026-02-30,5\n2026-03-02,awful\n2026-03-01,8\nsee above",
  }

  expect nights(paste) == ["2026-03-01 7.000"]
  expect Reading(paste).left_out == [
    LeftOut { line: 3, reason: :no_date },
    LeftOut { line: 4, reason: :unreadable("awful") },
    LeftOut { line: 5, reason: :repeated(day_of("2026-03-01")) },
    LeftOut { line: 6, reason: :no_date },
  ]
}

test "every written night is kept or reported, and no blank one is kept" (lines: List<(u8, u16?)>) {
  separator = each(",", ";", "\t", " ")
  var text = "", expected = Map<u8, Text>()
  for (offset, figure) in lines {
    date = time.Date.from_day_number(20_000 + Int(offset))
    text.add("{date}{separator}{figure.map(it => "{it}") else ""}\n")
    if figure is some(it) and not expected.has(offset) { expected[offset] = "{date} {it}.000" }
  }

  expect nights(Paste { text }) == expected.values().sorted()
  expect expected.size + Reading(Paste { text }).left_out.size
    == lines.count(line => line.1 is not none)
}

test "a zero is a figure, unless it's said to mean a missing night" {
  paste = Paste { text: "2026-03-01 7\n2026-03-02 0" }
  expect nights(paste) == ["2026-03-01 7.000", "2026-03-02 0.000"]
  expect nights(Paste { ..paste, zero_is_missing: true }) == ["2026-03-01 7.000"]
}

test "a short year is from 1970 to 2069" {
  expect nights(Paste { text: "13/3/69 7" }) == ["2069-03-13 7.000"]
  expect nights(Paste { text: "13/3/70 7" }) == ["1970-03-13 7.000"]
}

test "a date is from 1900 to 2199" {
  (text, kept, line) = each(
    ("1899-12-31 7\n1900-01-01 6", "1900-01-01 6.000", 1),
    ("2199-12-31 7\n2200-01-01 6", "2199-12-31 7.000", 2),
  )
  expect nights(Paste { text }) == [kept]
  expect Reading(Paste { text }).left_out == [LeftOut { line, reason: :no_date }]
}

test "a diary may span ten years, and no more" {
  expect nights(Paste { text: "2016-01-01 7\n2025-12-31 7" }).size == 2
  expect Reading(Paste { text: "2016-01-01 7\n2026-01-01 7" }).outcome is :too_long(_, _)
}

test "no text makes it panic" (paste: Paste) { expect nights(paste).size <= paste.text.size }
