import test_tabs { css, open_tab }
import ./page_helpers { open_with_diary, preview_of, start_with, two_nights }

with test_tabs

// These are about the editor's questions.

test "a bare list asks for its first date" {
  tab = start_with("7\n\n6")
  expect tab.is_disabled("Wind it up")
  tab.type("Date of the first figure", "2026-03-01")
  expect preview_of(tab)[0] == "2 nights from 1 Mar 2026 to 3 Mar 2026, with 1 missing."
}

test "the answers about columns, dates and zeros are used, and outlast a reload" {
  tab = start_with("Date,Hours,Wakings\n1/3/2026,7,2\n2/3/2026,6,4\n3/3/2026,5,0")
  tab.type("Column to test", "Wakings")
  tab.type("3/4 means", "March 4")
  tab.click("A zero means that the night wasn't recorded")
  tab.click("Wind it up")
  tab.reload()
  expect tab.value("Diary") == ""
  tab.click("Edit my diary")
  expect preview_of(tab) == [
    "2 nights from 3 Jan 2026 to 3 Feb 2026, with 30 missing.",
    "The figures begin 2, 4.",
    "They come from “Wakings”.",
    "There's 1 break of 15 or more missing nights, between 3 Jan 2026 and 3 Feb 2026. Is a date mistyped?",
  ]
}

test "the unit is asked about if only some figures have one, and the answer outlasts a reload" {
  tab = start_with("2026-03-01 20\n2026-03-02 15")
  expect not tab.is_visible("A plain number is in")
  tab.type("Nightly figures", "2026-03-01 20\n2026-03-02 1h 30m")
  expect preview_of(tab)[1] == "The figures begin 20, 1.5."
  tab.type("A plain number is in", "minutes")
  tab.click("Wind it up")
  tab.reload()
  tab.click("Edit my diary")
  expect tab.is_visible("A plain number is in")
  expect preview_of(tab)[1] == "The figures begin 20, 90."
}

// These are about files.

test "a dropped file is read, and one that isn't text changes nothing" {
  tab = start_with("")
  tab.add_file("sleep.csv", "text/csv", two_nights.bytes)
  tab.add_file("sleep.xlsx", "application/zip", [0x50, 0xff, 0xfe])
  tab.drop_files("Nightly figures", ["sleep.csv"])
  tab.drop_files(css(".drop-zone"), ["sleep.xlsx"])
  expect tab.is_visible("That file can't be read. Save it as CSV UTF-8, in under 2 MB.")
  expect tab.value("Nightly figures") == two_nights
}

test "a CSV file in an old encoding is refused with advice that works" {
  tab = start_with("")
  tab.add_file("sleep.csv", "text/csv", concat(["2026-03-01,7,caf", [u8(0xe9)]]))
  tab.drop_files("Nightly figures", ["sleep.csv"])
  expect tab.has_text(css("body"), "Save it as CSV UTF-8")
}

// These are about saving, erasing and Undo.

test "pasting over a saved diary can be undone" {
  tab = open_with_diary(two_nights)
  tab.paste(css("h1"), "2026-03-05 8")
  tab.click("Wind it up")
  expect tab.has_text(css(".about"), "1 night from")
  tab.click("Undo")
  expect tab.has_text(css(".about"), "2 nights from")
}

test "a diary that can't be saved is still shown" {
  tab = start_with(two_nights)
  tab.set_storage_full(true)
  tab.click("Wind it up")
  expect tab.has_text(css(".about"), "2 nights from")
}

test "erasing removes the diary from storage, and can be undone" {
  tab = open_with_diary(two_nights)
  tab.click("Edit my diary")
  tab.click("Erase my diary")
  expect tab.value("Diary") == "moonstruck"
  expect tab.stored_keys(:local)
    .all(key => not (tab.stored(:local, key) else "").contains("2026-03"))
  tab.click("Undo")
  expect tab.value("Diary") == "" and (tab.stored(:local, "diary") else "").contains("2026-03")
}

test "Undo doesn't overwrite a diary that was pasted since" {
  set_time_limit(120s)
  tab = open_with_diary(two_nights)
  tab.click("Edit my diary")
  tab.click("Erase my diary")
  tab.paste(css("h1"), "2025-01-01 5")
  tab.click("Wind it up")
  tab.click("Undo")
  expect tab.value("Nightly figures") == two_nights
  expect (tab.stored(:local, "diary") else "").contains("2025-01-01")
}

test "a late Undo offers the old diary with its answers, even if the editor is open" {
  set_time_limit(120s)
  tab = start_with("7\n0\n6")
  tab.type("Date of the first figure", "2026-03-01")
  tab.click("A zero means that the night wasn't recorded")
  tab.click("Wind it up")
  tab.click("Edit my diary")
  tab.click("Erase my diary")
  tab.paste(css("h1"), "2025-01-01 5")
  tab.click("Wind it up")
  if each(true, false) { tab.click("Edit my diary") }
  tab.click("Undo")
  expect preview_of(tab)[0] == "2 nights from 1 Mar 2026 to 3 Mar 2026, with 1 missing."
}

test "a diary that's erased in one tab closes in another" {
  set_time_limit(120s)
  first = open_with_diary(two_nights)
  second = open_tab("/")
  second.click("Edit my diary")
  second.click("Erase my diary")
  expect first.value("Diary") == "moonstruck" and first.is_visible("Paste my diary")
}

test "an editor that's left open doesn't take back a night that another tab has added" {
  set_time_limit(120s)
  first = open_with_diary(two_nights)
  first.click("Edit my diary")
  second = open_tab("/")
  second.click("Edit my diary")
  second.type("Nightly figures", "{two_nights}\n2026-03-05 8")
  second.click("Wind it up")
  first.click("Wind it up")
  expect second.has_text(css(".about"), "3 nights from")
}

// These are about drafts.

test "Escape keeps a draft, and Cancel drops it" {
  tab = open_with_diary(two_nights)
  tab.click("Edit my diary")
  tab.type("Nightly figures", "half")
  tab.press("escape")
  tab.click("Edit my diary")
  expect tab.value("Nightly figures") == "half"
  tab.click("Cancel")
  tab.click("Edit my diary")
  expect tab.value("Nightly figures") == two_nights
}

test "a stray paste doesn't lose the draft that Escape kept" {
  tab = start_with(two_nights)
  tab.press("escape")
  tab.paste(css("h1"), "a shopping list")
  tab.click("Undo")
  expect tab.value("Nightly figures") == two_nights
}

test "a reload asks first if there's a draft" {
  tab = start_with(two_nights)
  tab.reload()
  expect tab.browser_messages() == ["Leave site?"]
}

test "leaving isn't questioned once a draft is saved or canceled" {
  tab = start_with(two_nights)
  tab.click(each("Wind it up", "Cancel"))
  tab.reload()
  expect tab.browser_messages().is_empty()
}

type Upset = paste | file | late_undo | other_tab | leaving

test "whatever happens to a draft, it's kept, offered back or asked about" {
  set_time_limit(5m)
  (upset, is_closed) = each(
    (Upset.paste, true),
    (Upset.file, false),
    (Upset.late_undo, true),
    (Upset.late_undo, false),
    (Upset.other_tab, true),
    (Upset.other_tab, false),
    (Upset.leaving, true),
  )
  tab = open_with_diary(two_nights)
  if upset == :late_undo {
    tab.paste(css("h1"), "2025-01-01 5")
    tab.click("Wind it up")
    tab.store(:local, "diary", `{"text":"2024-01-01 4"}`)
  }

  tab.click("Edit my diary")
  tab.type("Nightly figures", "2026-04-01 3\n2026-04-02 0")
  tab.click("A zero means that the night wasn't recorded")
  written = preview_of(tab)
  if is_closed { tab.press("escape") }

  match upset {
    :paste => tab.paste(css("h1"), "2023-01-01 9")
    :file => {
      tab.add_file("sleep.csv", "text/csv", "2023-01-01,9".bytes)
      tab.drop_files("Nightly figures", ["sleep.csv"])
    }
    :late_undo => tab.click("Undo")
    :other_tab => tab.store(:local, "diary", `{"text":"2023-01-01 9"}`)
    :leaving => {
      tab.reload()
      expect tab.browser_messages() == ["Leave site?"]
      return
    }
  }

  if not tab.is_visible("Nightly figures") { tab.click("Edit my diary") }
  if preview_of(tab) != written { tab.click("Undo") }
  expect preview_of(tab) == written

  // Nor is the other tab's diary replaced without a word.
  expect tab.has_text(css(".editor"), "has changed since") == (upset == :other_tab)
}

// These are about what earlier versions saved.

test "a diary that an earlier version saved opens at its column, until another is chosen" {
  tab = open_tab("/")
  tab.store(:local, "diary", `{"text":"2026-03-01 - 7 2 85\n2026-03-02 - 6 4 70","column":3}`)
  tab.click("Edit my diary")
  expect preview_of(tab)[1] == "The figures begin 2, 4."
  tab.type("Column to test", "Column 4")
  tab.click("Wind it up")
  tab.reload()
  tab.click("Edit my diary")
  expect preview_of(tab)[1] == "The figures begin 85, 70."
}

test "a diary that was saved under the old rules is read by the new ones" {
  tab = open_tab("/")
  tab.store(
    :local,
    "diary",
    `{"text":"2026-03-01 23:10,7,2026-04-01,5\n2026-03-03 00:30,6,2026-04-02,8","column":3}`,
  )
  expect tab.has_text(css(".about"), "2 nights from 1 Mar 2026 to 2 Mar 2026, with none missing.")
  tab.click("Edit my diary")
  expect preview_of(tab)[1] == "The figures begin 7, 6."
}

test "saved text that no longer reads as a diary can be erased, and got back" {
  tab = open_tab("/")
  tab.store(:local, "diary", `{"text":"2026-03-01 10 pm"}`)
  tab.click("Paste my diary")
  tab.click("Erase my diary")
  expect not (tab.stored(:local, "diary") else "").contains("10 pm")
  tab.click("Undo")
  expect (tab.stored(:local, "diary") else "").contains("10 pm")
}
