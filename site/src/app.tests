import test_tabs { css, open_tab, wait }
import ./page_helpers { preview_of, set_aside, start_with }

with test_tabs

test "the page states its test" {
  tab = open_tab("/")
  expect tab.has_text(
    css(".rule"),
    "spans three full cycles of it, and its score beats at least 198 of 200",
  )
  expect tab.has_text(css(".rule"), "A break of 15 or more missing nights doesn't count")
  tab.type("Diary", "The seven-week diary")
  expect tab.has_text(css(".method"), "runs of up to 6 nights")
}

test "the page explains the allowances and smoothing" {
  tab = open_tab("/")
  expect tab.texts(css(".method dt"))[6..]
    == ["Nights set aside", "Changes and the week", "Fooling yourself", "Smoothing"]
  expect tab.has_text(css(".method"), "over 5 standard deviations")
    and tab.has_text(css(".method"), "up to 5 changes")
  expect tab.has_text(css(".method"), "It's only for the eye")
    and tab.has_text(css(".method"), "It blurs short rhythms and makes chance look streaky")
}

test "the page and its table fit a phone" {
  set_time_limit(2m)
  tab = open_tab("/")
  tab.resize(360, 740)
  if each(false, true) { set_aside(tab, "2026-09-20", "2026-11-30") }
  wait(100ms)
  expect not tab.overflows_horizontally(css("html, .ranking"))
}

test "nothing breaks under random use" {
  set_time_limit(2m)
  tab = open_tab("/")
  tab.set_frame_rate(4)
  tab.run_random_steps(60)
}

test "whatever has a tooltip can be reached with Tab" {
  tab = open_tab("/")
  wait(100ms)
  expect tab.count(css(".duel [data-tip]")) > 0
  expect tab.count(css("[data-tip]:not(button, [tabindex='0'])")) == 0
}

test "the examples in README.md go as shown" {
  set_time_limit(2m)
  tab = start_with(
    "2026-03-01 7.5\n2026-03-02 6h 15m, woke twice\n2026-03-04 7ish\n2026-03-05 8:00"
  )
  expect preview_of(tab) == [
    "3 nights from 1 Mar 2026 to 5 Mar 2026, with 2 missing.",
    "The figures begin 7.5, 6.25, 8.",
    "1 line will be left out:",
    "Line 3: “7ish” can't be read as a figure.",
  ]
  tab.click("Wind it up")
  wait(100ms)
  expect tab.texts(css(".verdict h2")) == ["Too soon to judge the moon."]

  tab.click("Edit my diary")
  tab.add_file("sundays.txt", "text/plain", "7\n7\n7\n7\n7\n7\n4\n".repeat(20).bytes)
  tab.drop_files("Nightly figures", ["sundays.txt"])
  tab.type("Date of the first figure", "2026-01-05")
  tab.click("Wind it up")
  wait(100ms)
  expect tab.texts(css(".verdict h2")) == ["No clear sign of the moon. It looks like the week."]
}
