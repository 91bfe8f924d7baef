// The moon here keeps perfectly even time. The real one runs up to about 14 hours early or late,
// and time zones are ignored, so a phase may be off by a night.
import math { tau }
import ./period

// This is the mean full moon of 21 January 2000, in days since 1970.
const known_full_moon = 10_977.363

// Returns how far the moon is past full at the midnight that ends a day, from 0 up to 1. It's new
// at a half.
pub fn phase(day: Int) -> F64 { lunation(day).floor_mod(1.0) }

// Returns the share of the moon's face that's lit.
pub fn lit_share(past_full: F64) -> F64 { (1.0 + (past_full * tau).cos()) / 2.0 }

pub fn nearest_full_night(day: Int) -> Int { night_of(lunation(day).round()) }

pub fn nearest_new_night(day: Int) -> Int { night_of(lunation(day).floor() + 0.5) }

fn lunation(day: Int) -> F64 {
  (F64(day) + 1.0 - known_full_moon) / period.days(period.lunar_month)
}

fn night_of(lunations: F64) -> Int {
  (known_full_moon + lunations * period.days(period.lunar_month) - 1.0).round().to_int_clamped()
}
