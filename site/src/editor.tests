import test_tabs { BrowserTab, css, open_tab }
import ./page_helpers { nightly, open_with_diary }

with test_tabs

const two_nights = "2026-03-01 7.5\n2026-03-04 6"

fn start_with(text: Str) -> BrowserTab {
  tab = open_tab("/")
  tab.click("Paste my diary")
  tab.paste("Nightly figures", text)
  tab
}

fn preview_of(tab: BrowserTab) -> List<Text> { tab.texts(css(".preview p, .preview li")) }

test "the preview says what was read, and what wasn't" {
  expect preview_of(start_with("{two_nights}\n2026-03-05 awful\n2026-03-01 3\nlater")) == [
    "2 nights from 1 Mar 2026 to 4 Mar 2026, with 2 missing.",
    "The figures begin 7.5, 6.",
    "3 lines will be left out:",
    "Line 3: “awful” can't be read as a figure.",
    "Line 4: 1 Mar 2026 already has a figure.",
    "Line 5: there's no date that can be read.",
  ]
}

test "the preview counts the nights that have a dash, and lists a figure that's out of line" {
  expect preview_of(start_with("2026-03-01 - 7.5\n2026-03-02 - 6h 45m\n2026-03-03 8")) == [
    "3 nights from 1 Mar 2026 to 3 Mar 2026, with none missing.",
    "The figures begin 7.5, 6.75, 8.",
  ]
  expect preview_of(start_with("2026-03-01 = 7\n2026-03-02 = 6\n2026-03-03 8"))[2..]
    == ["1 line will be left out:", "Line 3: “8” isn't in the same place as the other figures."]
}

test "the preview lists a night that's caught between two ditto marks" {
  expect preview_of(start_with("2026-03-01,7,hot\n2026-03-02,6,\"\n2026-03-03,5,\""))[2..] == [
    "1 line will be left out:",
    "Line 3: it's inside quotation marks that open on an earlier line.",
  ]
}

test "the preview lists 50 lines, and counts the rest" {
  said = preview_of(start_with("2026-03-01 7\n".repeat(54)))
  expect said[2] == "53 lines will be left out:"
  expect said[52..] == ["Line 51: 1 Mar 2026 already has a figure.", "and 3 more."]
}

test "text that isn't a diary can't be used" {
  (text, advice) =
    each(("slept badly", "No figures found"), ("2026-03-01 7\n2062-03-02 6", "mistyped"))
  tab = start_with(text)
  expect tab.is_disabled("Wind it up") and tab.has_text(css(".preview"), advice)
}

test "a bare list asks for its first date" {
  tab = start_with("7\n\n6")
  expect tab.is_disabled("Wind it up")
  tab.type("Date of the first figure", "2026-03-01")
  expect preview_of(tab)[0] == "2 nights from 1 Mar 2026 to 3 Mar 2026, with 1 missing."
}

test "the answers about columns, dates and zeros are used, and outlast a reload" {
  tab = start_with("Date,Hours,Wakings\n1/3/2026,7,2\n2/3/2026,6,4\n3/3/2026,5,0")
  tab.type("Column to test", "Wakings")
  tab.type("3/4 means", "March 4")
  tab.click("A zero means that the night wasn't recorded")
  tab.click("Wind it up")
  tab.reload()
  expect tab.value("Diary") == ""
  tab.click("Edit my diary")
  expect preview_of(tab) == [
    "2 nights from 3 Jan 2026 to 3 Feb 2026, with 30 missing.",
    "The figures begin 2, 4.",
    "They come from “Wakings”.",
    "There's 1 break of 15 or more missing nights, between 3 Jan 2026 and 3 Feb 2026. Is a date mistyped?",
  ]
}

test "the unit is asked about if only some figures have one, and the answer outlasts a reload" {
  tab = start_with("2026-03-01 20\n2026-03-02 15")
  expect not tab.is_visible("A plain number is in")
  tab.type("Nightly figures", "2026-03-01 20\n2026-03-02 1h 30m")
  expect preview_of(tab)[1] == "The figures begin 20, 1.5."
  tab.type("A plain number is in", "minutes")
  tab.click("Wind it up")
  tab.reload()
  tab.click("Edit my diary")
  expect tab.is_visible("A plain number is in")
  expect preview_of(tab)[1] == "The figures begin 20, 90."
}

test "a diary that an earlier version saved opens at its column, until another is chosen" {
  tab = open_tab("/")
  tab.store(:local, "diary", `{"text":"2026-03-01 - 7 2 85\n2026-03-02 - 6 4 70","column":3}`)
  tab.click("Edit my diary")
  expect preview_of(tab)[1] == "The figures begin 2, 4."
  tab.type("Column to test", "Column 4")
  tab.click("Wind it up")
  tab.reload()
  tab.click("Edit my diary")
  expect preview_of(tab)[1] == "The figures begin 85, 70."
}

test "Escape keeps a draft, and Cancel drops it" {
  tab = open_with_diary(two_nights)
  tab.click("Edit my diary")
  tab.type("Nightly figures", "half")
  tab.press("escape")
  tab.click("Edit my diary")
  expect tab.value("Nightly figures") == "half"
  tab.click("Cancel")
  tab.click("Edit my diary")
  expect tab.value("Nightly figures") == two_nights
}

test "a dropped file is read, and one that isn't text changes nothing" {
  tab = start_with("")
  tab.add_file("sleep.csv", "text/csv", two_nights.bytes)
  tab.add_file("sleep.xlsx", "application/zip", [0x50, 0xff, 0xfe])
  tab.drop_files("Nightly figures", ["sleep.csv"])
  tab.drop_files(css(".drop-zone"), ["sleep.xlsx"])
  expect tab.is_visible("That file can't be read. Save it as CSV UTF-8, in under 2 MB.")
  expect tab.value("Nightly figures") == two_nights
}

test "erasing removes the diary from storage, and can be undone" {
  tab = open_with_diary(two_nights)
  tab.click("Edit my diary")
  tab.click("Erase my diary")
  expect tab.value("Diary") == "moonstruck"
  expect tab.stored_keys(:local)
    .all(key => not (tab.stored(:local, key) else "").contains("2026-03"))
  tab.click("Undo")
  expect tab.value("Diary") == "" and (tab.stored(:local, "diary") else "").contains("2026-03")
}

test "Undo doesn't overwrite a diary that was pasted since" {
  set_time_limit(120s)
  tab = open_with_diary(two_nights)
  tab.click("Edit my diary")
  tab.click("Erase my diary")
  tab.paste(css("h1"), "2025-01-01 5")
  tab.click("Wind it up")
  tab.click("Undo")
  expect tab.value("Nightly figures") == two_nights
  expect (tab.stored(:local, "diary") else "").contains("2025-01-01")
}

test "a diary that's erased in one tab closes in another" {
  set_time_limit(120s)
  first = open_with_diary(two_nights)
  second = open_tab("/")
  second.click("Edit my diary")
  second.click("Erase my diary")
  expect first.value("Diary") == "moonstruck" and first.is_visible("Paste my diary")
}

test "pasting over a saved diary can be undone" {
  tab = open_with_diary(two_nights)
  tab.paste(css("h1"), "2026-03-05 8")
  tab.click("Wind it up")
  expect tab.has_text(css(".about"), "1 night from")
  tab.click("Undo")
  expect tab.has_text(css(".about"), "2 nights from")
}

test "a diary that can't be saved is still shown" {
  tab = start_with(two_nights)
  tab.set_storage_full(true)
  tab.click("Wind it up")
  expect tab.has_text(css(".about"), "2 nights from")
}

test "a stray paste doesn't lose the draft that Escape kept" {
  tab = start_with(two_nights)
  tab.press("escape")
  tab.paste(css("h1"), "a shopping list")
  tab.click("Undo")
  expect tab.value("Nightly figures") == two_nights
}

test "a late Undo offers the old diary with its answers, even if the editor is open" {
  set_time_limit(120s)
  tab = start_with("7\n0\n6")
  tab.type("Date of the first figure", "2026-03-01")
  tab.click("A zero means that the night wasn't recorded")
  tab.click("Wind it up")
  tab.click("Edit my diary")
  tab.click("Erase my diary")
  tab.paste(css("h1"), "2025-01-01 5")
  tab.click("Wind it up")
  if each(true, false) { tab.click("Edit my diary") }
  tab.click("Undo")
  expect preview_of(tab)[0] == "2 nights from 1 Mar 2026 to 3 Mar 2026, with 1 missing."
}

test "an editor that's left open doesn't take back a night that another tab has added" {
  set_time_limit(120s)
  first = open_with_diary(two_nights)
  first.click("Edit my diary")
  second = open_tab("/")
  second.click("Edit my diary")
  second.type("Nightly figures", "{two_nights}\n2026-03-05 8")
  second.click("Wind it up")
  first.click("Wind it up")
  expect second.has_text(css(".about"), "3 nights from")
}

test "a reload asks first if there's a draft" {
  tab = start_with(two_nights)
  tab.reload()
  expect tab.browser_messages() == ["Leave site?"]
}

type Upset = paste | file | late_undo | other_tab | leaving

test "whatever happens to a draft, it's kept, offered back or asked about" {
  set_time_limit(5m)
  (upset, is_closed) = each(
    (Upset.paste, true),
    (Upset.file, false),
    (Upset.late_undo, true),
    (Upset.late_undo, false),
    (Upset.other_tab, true),
    (Upset.other_tab, false),
    (Upset.leaving, true),
  )
  tab = open_with_diary(two_nights)
  if upset == :late_undo {
    tab.paste(css("h1"), "2025-01-01 5")
    tab.click("Wind it up")
    tab.store(:local, "diary", `{"text":"2024-01-01 4"}`)
  }

  tab.click("Edit my diary")
  tab.type("Nightly figures", "2026-04-01 3\n2026-04-02 0")
  tab.click("A zero means that the night wasn't recorded")
  written = preview_of(tab)
  if is_closed { tab.press("escape") }

  match upset {
    :paste => tab.paste(css("h1"), "2023-01-01 9")
    :file => {
      tab.add_file("sleep.csv", "text/csv", "2023-01-01,9".bytes)
      tab.drop_files("Nightly figures", ["sleep.csv"])
    }
    :late_undo => tab.click("Undo")
    :other_tab => tab.store(:local, "diary", `{"text":"2023-01-01 9"}`)
    :leaving => {
      tab.reload()
      expect tab.browser_messages() == ["Leave site?"]
      return
    }
  }

  if not tab.is_visible("Nightly figures") { tab.click("Edit my diary") }
  if preview_of(tab) != written { tab.click("Undo") }
  expect preview_of(tab) == written

  // Nor is the other tab's diary replaced without a word.
  expect tab.has_text(css(".editor"), "has changed since") == (upset == :other_tab)
}

test "saved text that no longer reads as a diary can be erased, and got back" {
  tab = open_tab("/")
  tab.store(:local, "diary", `{"text":"2026-03-01 10 pm"}`)
  tab.click("Paste my diary")
  tab.click("Erase my diary")
  expect not (tab.stored(:local, "diary") else "").contains("10 pm")
  tab.click("Undo")
  expect (tab.stored(:local, "diary") else "").contains("10 pm")
}

test "leaving isn't questioned once a draft is saved or canceled" {
  tab = start_with(two_nights)
  tab.click(each("Wind it up", "Cancel"))
  tab.reload()
  expect tab.browser_messages().is_empty()
}

test "a CSV file in an old encoding is refused with advice that works" {
  tab = start_with("")
  tab.add_file("sleep.csv", "text/csv", concat(["2026-03-01,7,caf", [u8(0xe9)]]))
  tab.drop_files("Nightly figures", ["sleep.csv"])
  expect tab.has_text(css("body"), "Save it as CSV UTF-8")
}

test "the preview asks about a break, and the diary can still be saved" {
  tab = start_with(nightly("2026-03-01", "2026-04-04") + "2025-03-06 7")
  expect preview_of(tab)[2..] == [
    "There's 1 break of 15 or more missing nights, between 6 Mar 2025 and 1 Mar 2026. Is a date mistyped?",
  ]
  expect not tab.is_disabled("Wind it up")
}

test "the preview counts the breaks, and names the earliest of the longest" {
  // The gaps are of 14, 15, 20 and 20 nights.
  tab = start_with("2026-01-01 7\n2026-01-16 7\n2026-02-01 7\n2026-02-22 7\n2026-03-15 7")
  expect preview_of(tab)[2..] == [
    "There are 3 breaks of 15 or more missing nights. The longest is between 1 Feb 2026 and "
      + "22 Feb 2026. Is a date mistyped?",
  ]
  tab.type("Nightly figures", "2026-01-01 7\n2026-01-16 7")
  expect preview_of(tab).size == 2
}

test "the preview counts the nights that a bedtime moved, and no others" {
  tab = start_with(
    "Start,End,Hours\n2026-03-01 23:10,2026-03-02 06:40,7.5\n2026-03-03 00:30,2026-03-03 06:30,6\n"
      + "2026-03-03 22:45,2026-03-04 06:45,8"
  )
  expect preview_of(tab) == [
    "3 nights from 1 Mar 2026 to 3 Mar 2026, with none missing.",
    "The figures begin 7.5, 6, 8.",
    "They come from “Hours”.",
    "1 night was moved to the evening before, for a bedtime after midnight.",
  ]

  // One of these has no figure, and another is the second sleep of its night.
  tab.type(
    "Nightly figures",
    "2026-03-01 01:00,5\n2026-03-01 23:00,3\n2026-03-02 04:00,2\n2026-03-03 01:00,\n2026-03-04 02:00,6",
  )
  expect preview_of(tab) == [
    "3 nights from 28 Feb 2026 to 3 Mar 2026, with 1 missing.",
    "The figures begin 5, 3, 6.",
    "2 nights were moved to the evening before, for a bedtime after midnight.",
    "1 line will be left out:",
    "Line 3: 1 Mar 2026 already has a figure.",
  ]
  tab.type(
    "Nightly figures",
    "Woke,Hours\n2026-03-01 06:40,7.5\n2026-03-02 05:30,6\n2026-03-03 07:00,8",
  )
  expect preview_of(tab) == [
    "3 nights from 1 Mar 2026 to 3 Mar 2026, with none missing.",
    "The figures begin 7.5, 6, 8.",
    "They come from “Hours”.",
  ]
}

test "the preview lists a remark after a dash as it does without one" {
  expect preview_of(
    start_with("2026-03-01 7\n2026-03-02 {each("- ", "")}about 6\n2026-03-03 -\n2026-03-04 5")
  )
    == [
      "2 nights from 1 Mar 2026 to 4 Mar 2026, with 2 missing.",
      "The figures begin 7, 5.",
      "1 line will be left out:",
      "Line 2: “about 6” can't be read as a figure.",
    ]
}

test "the preview names a line that has a second night" {
  expect preview_of(start_with("2026-03-01 7\n2026-03-02 6 2026-03-03 5\n2026-03-04 8")) == [
    "3 nights from 1 Mar 2026 to 4 Mar 2026, with 1 missing.",
    "The figures begin 7, 6, 8.",
    "1 line has a second night, and only the first is read:",
    "Line 2: the rest is left out, from “2026-03-03” on.",
  ]
}

test "the preview names each line of two months that stand side by side" {
  tab = start_with("Date,Hours,Date,Hours\n2026-03-01,7,2026-04-01,5\n2026-03-02,6,2026-04-02,8")
  expect preview_of(tab) == [
    "2 nights from 1 Mar 2026 to 2 Mar 2026, with none missing.",
    "The figures begin 7, 6.",
    "They come from “Hours”.",
    "2 lines have a second night, and only the first is read:",
    "Line 2: the rest is left out, from “2026-04-01” on.",
    "Line 3: the rest is left out, from “2026-04-02” on.",
  ]

  // April's figures would land on March's dates.
  expect not tab.is_visible("Column to test")
}

test "a diary that was saved under the old rules is read by the new ones" {
  tab = open_tab("/")
  tab.store(
    :local,
    "diary",
    `{"text":"2026-03-01 23:10,7,2026-04-01,5\n2026-03-03 00:30,6,2026-04-02,8","column":3}`,
  )
  expect tab.has_text(css(".about"), "2 nights from 1 Mar 2026 to 2 Mar 2026, with none missing.")
  tab.click("Edit my diary")
  expect preview_of(tab)[1] == "The figures begin 7, 6."
}

test "the preview lists a line that has only a bedtime, and counts a night with a zone as moved" {
  expect preview_of(start_with("2026-03-01 23:00, 7\n2026-03-02 23:10\n2026-03-03 22:00, 8")) == [
    "2 nights from 1 Mar 2026 to 3 Mar 2026, with 1 missing.",
    "The figures begin 7, 8.",
    "1 line will be left out:",
    "Line 2: “23:10” is taken for a time of day, and not a figure.",
  ]
  expect preview_of(
    start_with(
      "2026-03-01 23:10:00 -0500,7.5\n2026-03-03 00:30:00 -0500,6.5\n2026-03-03 22:45:00 -0500,8.5"
    )
  )
    == [
      "3 nights from 1 Mar 2026 to 3 Mar 2026, with none missing.",
      "The figures begin 7.5, 6.5, 8.5.",
      "1 night was moved to the evening before, for a bedtime after midnight.",
    ]
}

test "with no figure that can be read, the dated lines are listed and no year is advised" {
  remark = each(", 2 coffees", "")
  tab = start_with("2026-03-01 7/10{remark}\n2026-03-02 6/10{remark}\n2026-03-03 8/10{remark}")
  expect preview_of(tab) == [
    "No figures found yet. After each date, try a number or a length of time, such as “7.5” or “7h 30m”.",
    "3 lines will be left out:",
    "Line 1: “7/10” can't be read as a figure.",
    "Line 2: “6/10” can't be read as a figure.",
    "Line 3: “8/10” can't be read as a figure.",
  ]
  expect tab.is_disabled("Wind it up") and not tab.is_visible("Date of the first figure")
}

test "with no date that can be read, a year is advised" {
  tab = start_with("1 March 7.5\n2 March 6")
  expect tab.has_text(css(".preview"), "with a year in each date")
  expect not tab.is_visible("Date of the first figure")
}

test "the preview names a table's column, even if it's the only one" {
  rows = "2026-03-01,7/10,2 coffees\n2026-03-02,6/10,\n2026-03-03,8/10,1 beer"
  expect preview_of(start_with("Date,Quality,Notes\n{rows}"))[1..]
    == ["The figures begin 2, 1.", "They come from “Notes”."]
  expect preview_of(start_with("Date,Quality,\n{rows}"))[2] == "They come from “Column 3”."
}
