import ./paste { Paste }
import ./pasting { figures, nights }
import ./reading { Reading }

test "the order of a date can be overruled, and is only in question if it matters" {
  expect nights(Paste { text: "3/1/2026 7", order: :month_first }) == ["2026-03-01 7.000"]
  expect Reading(Paste { text: "3/1/2026 7\n3/13/2026 7" }).unclear_order == :month_first
  expect Reading(Paste { text: "2026-03-01 7" }).unclear_order is none
}

test "a bare list needs its first date, and a blank line in it is a missing night" {
  paste = Paste { text: "\nHours\n-\n7\n\n-\n6,5\n" }
  expect Reading(paste).outcome == :needs_first_date
  expect Reading(Paste { ..paste, first_date: time.Date.of(26, 3, 1) }).outcome == :needs_first_date
  expect nights(Paste { ..paste, first_date: time.Date.of(2026, 3, 1) })
    == ["2026-03-01 7.000", "2026-03-04 6.500"]
}

test "a bedtime after midnight belongs to the evening before" {
  expect figures(
    "Start,End,Hours / 2026-03-01 23:10,2026-03-02 06:40,7.5 / 2026-03-03 00:30,2026-03-03 06:30,6"
      + " / 2026-03-03 22:45,2026-03-04 06:45,8"
  ) == "7.5 6 8"
  expect figures(
    "Start,Hours / 3/13/2026 11:10 PM,7.5 / 3/15/2026 12:30 AM,6 / 3/15/2026 10:45 PM,8"
  ) == "_ ".repeat(12) + "7.5 6 8"
}

test "an evening begins at 18:00, and a bedtime at 06:00 stays on its date" {
  expect figures("2026-03-01 17:59,7 / 2026-03-03 05:59,6") == "7 _ 6"
  expect figures("2026-03-01 18:00,7 / 2026-03-03 05:59,6 / 2026-03-04 06:00,5") == "7 6 _ 5"
  expect figures("2026-03-01 12:30 PM,7 / 2026-03-03 12:30 AM,6") == "7 _ 6"
  expect figures("2026-03-01 6 pm 7 / 2026-03-03 1am 6 / 2026-03-04 11.30pm 5") == "7 6 _ 5"
}

test "times of waking move no night" {
  expect figures("Woke,Hours / 2026-03-01 06:40,7.5 / 2026-03-02 05:30,6 / 2026-03-03 07:00,8")
    == "7.5 6 8"
}

test "neither a typed figure nor a remark is a bedtime" {
  expect figures("2026-03-01T23:10 7 / 2026-03-03 5:30") == "7 _ 5.5"
  expect figures("2026-03-01 23:10 7 / 2026-03-03 00:30 6", column: 2) == "7 _ 6"
  expect figures("2026-03-01T05:00 7 / 2026-03-02 7 pm nap for 2 hours") == "7 (not line 2)"
}
