// Helpers for page tests, which find their own way round the canvas without the page's geometry.
import math { tau }
import test_tabs { BrowserTab, TestColor, css, open_tab, wait }
import time
import ./rules/helpers { day_of }

pub const face = css("#face")

// An angle is in turns, clockwise from the top, and a radius is 1 at the canvas's edge.
pub fn pixel(tab: BrowserTab, angle: F64, radius: F64) -> (F64, F64) {
  half = tab.bounding_box(face).width / 2.0
  (half * (1.0 + radius * (angle * tau).sin()), half * (1.0 - radius * (angle * tau).cos()))
}

pub fn point(tab: BrowserTab, angle: F64, radius: F64) {
  (x, y) = pixel(tab, angle, radius)
  tab.point_at(face, x, y)
}

pub fn color(tab: BrowserTab, angle: F64, radius: F64) -> TestColor {
  (x, y) = pixel(tab, angle, radius)
  tab.color_at(face, x, y)
}

pub fn dial_angle(days: F64) -> F64 { 0.92 * (days / 2.0).ln() / 45.0.ln() - 0.46 }

pub fn days_shown(tab: BrowserTab) -> F64 {
  tab.texts(css(".hub strong"))[0].to_float() else panic("the hub shows a number")
}

// Writes a diary that starts on Monday 5 January 2026. A night whose figure is none is left out.
pub fn written(span: Int, figure_on: fn(Int) -> Int?) -> Text {
  var text = "Date,Wakings\n"
  for night in 0..span {
    if figure_on(night) is some(figure) {
      text.add("{time.Date.from_day_number(20_458 + night)},{figure}\n")
    }
  }

  text
}

// Writes a line for each night from one date to another, all with the same figure.
pub fn nightly(first: Str, last: Str) -> Text {
  var text = ""
  for day in day_of(first)..=day_of(last) { text.add("{time.Date.from_day_number(day)} 7\n") }

  text
}

pub fn open_with_diary(text: Str) -> BrowserTab {
  tab = open_tab("/")
  tab.set_reduced_motion(true)
  tab.paste(css("h1"), text)
  tab.click("Wind it up")
  wait(100ms)
  tab
}

pub fn wind_to(tab: BrowserTab, days: F64) {
  tab.type("Days a turn", "{days}")
  tab.press("enter")
}

// Reads the night that's this far into the diary, by the keyboard.
pub fn read_night(tab: BrowserTab, night: Int) -> Text {
  tab.press_in(face, "escape")
  for _ in 0..=night { tab.press("shift+right") }
  tab.texts(css(".readout"))[0].cut_text(" · ").0
}

pub fn set_aside(tab: BrowserTab, first: Str, last: Str) {
  tab.type("First night", first)
  tab.type("Last night", last)
  tab.click("Set nights aside")
  wait(100ms)
}

pub fn in_force(tab: BrowserTab) -> List<Text> { tab.texts(css(".verdict .in-force li")) }

pub fn mark_change(tab: BrowserTab, date: Str) {
  tab.type("A new habit began", date)
  tab.click("Mark a change")
  wait(100ms)
}
