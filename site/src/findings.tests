import test_tabs { BrowserTab, css, open_tab, wait }
import ./pointing { days_shown, open_with_diary, written }

with test_tabs

fn verdict_of(tab: BrowserTab) -> List<Text> { tab.texts(css(".verdict h2, .verdict .reasons")) }

// Sundays are 9, Tuesdays are 1 and the rest are 3, and the second Sunday is missing.
fn bad_sundays(night: Int) -> Int? {
  if night == 13 { none } else if night % 7 == 6 { 9 } else if night % 7 == 1 { 1 } else { 3 }
}

// The almanac has full moons on 3 January, 1 February, 3 March, 2 April, 1 May and 31 May 2026.
fn bad_full_moons(night: Int) -> Int? {
  if [-2, 27, 57, 87, 116, 146].any(full => (night - full).abs() <= 3) { 8 } else { 2 }
}

test "bad Sundays are put down to the week, and the button winds to it" {
  tab = open_with_diary(written(140, bad_sundays))
  expect tab.texts(css(".about"))
    == ["Your diary · Wakings 139 nights from 5 Jan 2026 to 24 May 2026, with 1 missing."]
  expect verdict_of(tab)[0] == "No clear sign of the moon. It looks like the week."
  expect verdict_of(tab)[1]
    .starts_with("The average is 9.00 on Sunday nights, and falls to 1.00 on Tuesday nights.")
  tab.click("Wind to the week")
  expect days_shown(tab) == 7.0
}

test "bad full moons are put down to the moon, with a caution" {
  tab = open_with_diary(written(140, bad_full_moons))
  expect verdict_of(tab)[0] == "It looks like the moon."
  expect verdict_of(tab)[1]
    .starts_with("The average is 8.00 around the full moon, and falls to 2.00")
  expect verdict_of(tab)[1].contains("isn't proof") and tab.count(css(".verdict button")) == 1
}

test "the same full moons aren't suggested in a diary that's too short" {
  tab = open_with_diary(written(80, bad_full_moons))
  expect verdict_of(tab)[0] == "Too soon to judge the moon."
  expect verdict_of(tab)[1]
    .starts_with("Three lunar months take 89 nights, so this diary needs 9 more.")
  expect tab.count(css(".verdict button")) == 0
}

test "another rhythm is named by its length and a date" {
  tab = open_with_diary(written(140, night => if night % 5 == 0 { 9 } else { 2 }))
  expect verdict_of(tab)[0] == "No clear sign of the moon. It looks like a cycle of 5 days."
  expect verdict_of(tab)[1].starts_with("The average is 9.00 every 5 days from about 6 Mar 2026")
}

test "one diary's verdict is never shown over another" {
  tab = open_tab("/")
  wait(100ms)
  tab.type("Diary", "The Sunday worrier")
  expect verdict_of(tab) == ["Shuffling 200 diaries…"]
  tab.type("Diary", "The unlucky sleeper")
  wait(100ms)
  expect verdict_of(tab)[0] == "No clear sign of the moon."
}
