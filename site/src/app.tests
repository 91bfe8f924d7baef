import test_tabs { css, open_tab, wait }
import ./page_helpers { set_aside }

with test_tabs

test "the page states its test" {
  tab = open_tab("/")
  expect tab.has_text(
    css(".rule"),
    "spans three full cycles of it, and its score beats at least 198 of 200",
  )
  expect tab.has_text(css(".rule"), "A break of 15 or more missing nights doesn't count")
  tab.type("Diary", "The seven-week diary")
  expect tab.has_text(css(".method"), "runs of up to 6 nights")
}

test "the page explains the allowances and smoothing" {
  tab = open_tab("/")
  expect tab.texts(css(".method dt"))[6..]
    == ["Nights set aside", "Changes and the week", "Fooling yourself", "Smoothing"]
  expect tab.has_text(css(".method"), "over 5 standard deviations")
    and tab.has_text(css(".method"), "up to 5 changes")
  expect tab.has_text(css(".method"), "It's only for the eye")
    and tab.has_text(css(".method"), "It blurs short rhythms and makes chance look streaky")
}

test "the page and its table fit a phone" {
  set_time_limit(2m)
  tab = open_tab("/")
  tab.resize(360, 740)
  if each(false, true) { set_aside(tab, "2026-09-20", "2026-11-30") }
  wait(100ms)
  expect not tab.overflows_horizontally(css("html, .ranking"))
}

test "nothing breaks under random use" {
  set_time_limit(2m)
  tab = open_tab("/")
  tab.set_frame_rate(4)
  tab.run_random_steps(60)
}

test "whatever has a tooltip can be reached with Tab" {
  tab = open_tab("/")
  wait(100ms)
  expect tab.count(css(".duel [data-tip]")) > 0
  expect tab.count(css("[data-tip]:not(button, [tabindex='0'])")) == 0
}
