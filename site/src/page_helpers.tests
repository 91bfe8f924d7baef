// Helpers for the page tests.
import math { tau }
import test_tabs { BrowserTab, TestColor, css, open_tab, role, wait }
import time
import ./rules/helpers { day_of }

pub const face = css("#face")
pub const week_switch = role(:switch, "Allow for the week")
pub const moon_card = ".duel article:first-of-type"
pub const week_card = ".duel article:last-of-type"

pub const two_nights = "2026-03-01 7.5\n2026-03-04 6"

pub const rising =
  "2026-03-02 5\n2026-03-03 6\n2026-03-04 7\n2026-03-05 8\n2026-03-06 9\n2026-03-07 10"

// Writes a diary that starts on Monday 5 January 2026. A night whose figure is none is left out.
pub fn written(span: Int, figure_on: fn(Int) -> Int?) -> Text {
  var text = "Date,Wakings\n"
  for night in 0..span {
    if figure_on(night) is some(figure) {
      text.add("{time.Date.from_day_number(20_458 + night)},{figure}\n")
    }
  }

  text
}

// Writes a line for each night from one date to another, with no header.
pub fn typed_out(first: Str, last: Str, figure_on: fn(Int) -> Int) -> Text {
  var text = ""
  for night in 0..=day_of(last) - day_of(first) {
    text.add("{time.Date.from_day_number(day_of(first) + night)} {figure_on(night)}\n")
  }

  text
}

pub fn nightly(first: Str, last: Str) -> Text { typed_out(first, last, _ => 7) }

pub fn open_with_diary(text: Str) -> BrowserTab {
  tab = open_tab("/")
  tab.set_reduced_motion(true)
  tab.paste(css("h1"), text)
  tab.click("Wind it up")
  wait(100ms)
  tab
}

// Pastes into the editor, and leaves it open.
pub fn start_with(text: Str) -> BrowserTab {
  tab = open_tab("/")
  tab.click("Paste my diary")
  tab.paste("Nightly figures", text)
  tab
}

pub fn preview_of(tab: BrowserTab) -> List<Text> { tab.texts(css(".preview p, .preview li")) }

pub fn wind_to(tab: BrowserTab, days: F64) {
  tab.type("Days a turn", "{days}")
  tab.press("enter")
}

pub fn days_shown(tab: BrowserTab) -> F64 {
  tab.texts(css(".hub strong"))[0].to_float() else panic("the hub shows a number")
}

// Reads the night that's this far into the diary, by the keyboard.
pub fn read_night(tab: BrowserTab, night: Int) -> Text {
  tab.press_in(face, "escape")
  for _ in 0..=night { tab.press("shift+right") }
  tab.texts(css(".readout"))[0].cut_text(" · ").0
}

pub fn key_ends(tab: BrowserTab) -> List<Text> {
  tab.texts(css(".legend button span")).filter(it => it != "")
}

pub fn set_aside(tab: BrowserTab, first: Str, last: Str) {
  tab.type("First night", first)
  tab.type("Last night", last)
  tab.click("Set nights aside")
  wait(100ms)
}

pub fn mark_change(tab: BrowserTab, date: Str) {
  tab.type("A new habit began", date)
  tab.click("Mark a change")
  wait(100ms)
}

pub fn in_force(tab: BrowserTab) -> List<Text> { tab.texts(css(".verdict .in-force li")) }

// These find their own way round the canvas, without the page's geometry.

// An angle is in turns, clockwise from the top, and a radius is 1 at the canvas's edge.
pub fn pixel(tab: BrowserTab, angle: F64, radius: F64) -> (F64, F64) {
  half = tab.bounding_box(face).width / 2.0
  (half * (1.0 + radius * (angle * tau).sin()), half * (1.0 - radius * (angle * tau).cos()))
}

pub fn point(tab: BrowserTab, angle: F64, radius: F64) {
  (x, y) = pixel(tab, angle, radius)
  tab.point_at(face, x, y)
}

pub fn color(tab: BrowserTab, angle: F64, radius: F64) -> TestColor {
  (x, y) = pixel(tab, angle, radius)
  tab.color_at(face, x, y)
}

pub fn dial_angle(days: F64) -> F64 { 0.92 * (days / 2.0).ln() / 45.0.ln() - 0.46 }
