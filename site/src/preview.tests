import test_tabs { css }
import ./page_helpers { nightly, preview_of, start_with, two_nights }

with test_tabs

// These are about what was read.

test "the preview says what was read, and what wasn't" {
  expect preview_of(start_with("{two_nights}\n2026-03-05 awful\n2026-03-01 3\nlater")) == [
    "2 nights from 1 Mar 2026 to 4 Mar 2026, with 2 missing.",
    "The figures begin 7.5, 6.",
    "3 lines will be left out:",
    "Line 3: “awful” can't be read as a figure.",
    "Line 4: 1 Mar 2026 already has a figure.",
    "Line 5: there's no date that can be read.",
  ]
}

test "the preview counts the nights that have a dash, and lists a figure that's out of line" {
  expect preview_of(start_with("2026-03-01 - 7.5\n2026-03-02 - 6h 45m\n2026-03-03 8")) == [
    "3 nights from 1 Mar 2026 to 3 Mar 2026, with none missing.",
    "The figures begin 7.5, 6.75, 8.",
  ]
  expect preview_of(start_with("2026-03-01 = 7\n2026-03-02 = 6\n2026-03-03 8"))[2..]
    == ["1 line will be left out:", "Line 3: “8” isn't in the same place as the other figures."]
}

test "the preview names a table's column, even if it's the only one" {
  rows = "2026-03-01,7/10,2 coffees\n2026-03-02,6/10,\n2026-03-03,8/10,1 beer"
  expect preview_of(start_with("Date,Quality,Notes\n{rows}"))[1..]
    == ["The figures begin 2, 1.", "They come from “Notes”."]
  expect preview_of(start_with("Date,Quality,\n{rows}"))[2] == "They come from “Column 3”."
}

test "the preview counts the nights that a bedtime moved, and no others" {
  tab = start_with(
    "Start,End,Hours\n2026-03-01 23:10,2026-03-02 06:40,7.5\n2026-03-03 00:30,2026-03-03 06:30,6\n"
      + "2026-03-03 22:45,2026-03-04 06:45,8"
  )
  expect preview_of(tab) == [
    "3 nights from 1 Mar 2026 to 3 Mar 2026, with none missing.",
    "The figures begin 7.5, 6, 8.",
    "They come from “Hours”.",
    "1 night was moved to the evening before, for a bedtime after midnight.",
  ]

  // One of these has no figure, and another is the second sleep of its night.
  tab.type(
    "Nightly figures",
    "2026-03-01 01:00,5\n2026-03-01 23:00,3\n2026-03-02 04:00,2\n2026-03-03 01:00,\n2026-03-04 02:00,6",
  )
  expect preview_of(tab) == [
    "3 nights from 28 Feb 2026 to 3 Mar 2026, with 1 missing.",
    "The figures begin 5, 3, 6.",
    "2 nights were moved to the evening before, for a bedtime after midnight.",
    "1 line will be left out:",
    "Line 3: 1 Mar 2026 already has a figure.",
  ]
  tab.type(
    "Nightly figures",
    "Woke,Hours\n2026-03-01 06:40,7.5\n2026-03-02 05:30,6\n2026-03-03 07:00,8",
  )
  expect preview_of(tab) == [
    "3 nights from 1 Mar 2026 to 3 Mar 2026, with none missing.",
    "The figures begin 7.5, 6, 8.",
    "They come from “Hours”.",
  ]
}

test "the preview asks about a break, and the diary can still be saved" {
  tab = start_with(nightly("2026-03-01", "2026-04-04") + "2025-03-06 7")
  expect preview_of(tab)[2..] == [
    "There's 1 break of 15 or more missing nights, between 6 Mar 2025 and 1 Mar 2026. Is a date mistyped?",
  ]
  expect not tab.is_disabled("Wind it up")
}

test "the preview counts the breaks, and names the earliest of the longest" {
  // The gaps are of 14, 15, 20 and 20 nights.
  tab = start_with("2026-01-01 7\n2026-01-16 7\n2026-02-01 7\n2026-02-22 7\n2026-03-15 7")
  expect preview_of(tab)[2..] == [
    "There are 3 breaks of 15 or more missing nights. The longest is between 1 Feb 2026 and "
      + "22 Feb 2026. Is a date mistyped?",
  ]
  tab.type("Nightly figures", "2026-01-01 7\n2026-01-16 7")
  expect preview_of(tab).size == 2
}

// These are about what was left out.

test "the preview lists a remark after a dash as it does without one" {
  expect preview_of(
    start_with("2026-03-01 7\n2026-03-02 {each("- ", "")}about 6\n2026-03-03 -\n2026-03-04 5")
  )
    == [
      "2 nights from 1 Mar 2026 to 4 Mar 2026, with 2 missing.",
      "The figures begin 7, 5.",
      "1 line will be left out:",
      "Line 2: “about 6” can't be read as a figure.",
    ]
}

test "the preview lists a line that has only a bedtime, and counts a night with a zone as moved" {
  expect preview_of(start_with("2026-03-01 23:00, 7\n2026-03-02 23:10\n2026-03-03 22:00, 8")) == [
    "2 nights from 1 Mar 2026 to 3 Mar 2026, with 1 missing.",
    "The figures begin 7, 8.",
    "1 line will be left out:",
    "Line 2: “23:10” is taken for a time of day, and not a figure.",
  ]
  expect preview_of(
    start_with(
      "2026-03-01 23:10:00 -0500,7.5\n2026-03-03 00:30:00 -0500,6.5\n2026-03-03 22:45:00 -0500,8.5"
    )
  )
    == [
      "3 nights from 1 Mar 2026 to 3 Mar 2026, with none missing.",
      "The figures begin 7.5, 6.5, 8.5.",
      "1 night was moved to the evening before, for a bedtime after midnight.",
    ]
}

test "the preview lists a night that's caught between two ditto marks" {
  expect preview_of(start_with("2026-03-01,7,hot\n2026-03-02,6,\"\n2026-03-03,5,\""))[2..] == [
    "1 line will be left out:",
    "Line 3: it's inside quotation marks that open on an earlier line.",
  ]
}

test "the preview lists 50 lines, and counts the rest" {
  said = preview_of(start_with("2026-03-01 7\n".repeat(54)))
  expect said[2] == "53 lines will be left out:"
  expect said[52..] == ["Line 51: 1 Mar 2026 already has a figure.", "and 3 more."]
}

test "the preview names a line that has a second night" {
  expect preview_of(start_with("2026-03-01 7\n2026-03-02 6 2026-03-03 5\n2026-03-04 8")) == [
    "3 nights from 1 Mar 2026 to 4 Mar 2026, with 1 missing.",
    "The figures begin 7, 6, 8.",
    "1 line has a second night, and only the first is read:",
    "Line 2: the rest is left out, from “2026-03-03” on.",
  ]
}

test "the preview names each line of two months that stand side by side" {
  tab = start_with("Date,Hours,Date,Hours\n2026-03-01,7,2026-04-01,5\n2026-03-02,6,2026-04-02,8")
  expect preview_of(tab) == [
    "2 nights from 1 Mar 2026 to 2 Mar 2026, with none missing.",
    "The figures begin 7, 6.",
    "They come from “Hours”.",
    "2 lines have a second night, and only the first is read:",
    "Line 2: the rest is left out, from “2026-04-01” on.",
    "Line 3: the rest is left out, from “2026-04-02” on.",
  ]

  // April's figures would land on March's dates.
  expect not tab.is_visible("Column to test")
}

// These make no diary.

test "text that isn't a diary can't be used" {
  (text, advice) =
    each(("slept badly", "No figures found"), ("2026-03-01 7\n2062-03-02 6", "mistyped"))
  tab = start_with(text)
  expect tab.is_disabled("Wind it up") and tab.has_text(css(".preview"), advice)
}

test "with no figure that can be read, the dated lines are listed and no year is advised" {
  remark = each(", 2 coffees", "")
  tab = start_with("2026-03-01 7/10{remark}\n2026-03-02 6/10{remark}\n2026-03-03 8/10{remark}")
  expect preview_of(tab) == [
    "No figures found yet. After each date, try a number or a length of time, such as “7.5” or “7h 30m”.",
    "3 lines will be left out:",
    "Line 1: “7/10” can't be read as a figure.",
    "Line 2: “6/10” can't be read as a figure.",
    "Line 3: “8/10” can't be read as a figure.",
  ]
  expect tab.is_disabled("Wind it up") and not tab.is_visible("Date of the first figure")
}

test "with no date that can be read, a year is advised" {
  tab = start_with("1 March 7.5\n2 March 6")
  expect tab.has_text(css(".preview"), "with a year in each date")
  expect not tab.is_visible("Date of the first figure")
}
