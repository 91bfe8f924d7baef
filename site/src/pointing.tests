// Helpers for page tests, which find their own way round the canvas without the page's geometry.
import math { tau }
import test_tabs { BrowserTab, TestColor, css }

pub const face = css("#face")

// An angle is in turns, clockwise from the top, and a radius is 1 at the canvas's edge.
pub fn pixel(tab: BrowserTab, angle: F64, radius: F64) -> (F64, F64) {
  half = tab.bounding_box(face).width / 2.0
  (half * (1.0 + radius * (angle * tau).sin()), half * (1.0 - radius * (angle * tau).cos()))
}

pub fn point(tab: BrowserTab, angle: F64, radius: F64) {
  (x, y) = pixel(tab, angle, radius)
  tab.point_at(face, x, y)
}

pub fn color(tab: BrowserTab, angle: F64, radius: F64) -> TestColor {
  (x, y) = pixel(tab, angle, radius)
  tab.color_at(face, x, y)
}

pub fn dial_angle(days: F64) -> F64 { 0.92 * (days / 2.0).ln() / 45.0.ln() - 0.46 }

pub fn days_shown(tab: BrowserTab) -> F64 {
  tab.texts(css(".hub strong"))[0].to_float() else panic("the hub shows a number")
}
